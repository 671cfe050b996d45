// The year's cases, with all that's the same in every replay: who may take each case, whether it
// could be evidence, whether its workload or its earlier judge is the log's, and its groups.
import ./anchoring { are_anchored, find_anchored }
import ./candidates { are_candidates, find_candidates }
import ./case_log { CaseId, CaseLog }
import ./eligibility { Entry, Panels, is_open_to }
import ./form { check_form, is_well_formed }
import ./groups { Groups, MinCases }
import ./keys { Keys }
import ./leave { Credit }
import ./misassignment { are_misassigned, find_misassigned }
import ./rules { JudgeId, Rules }

// The credits are in the order that they're paid.
pub type Docket {
  pub readonly rules: Rules,
  pub readonly log: CaseLog,
  pub readonly panels: Panels,
  pub readonly credits: List<Credit>,
  pub readonly misassigned: List<Bool>,  // by case
  pub readonly anchored: List<Bool>,     // by case
  pub readonly candidates: List<Bool>,   // by case
  pub readonly counts_redrawn: Bool,
  pub readonly groups: Groups = Groups {},
}
  claim is_well_formed(@rules, @log)
  claim leave.are_in_order(@rules, @credits)
  claim leave.are_what_is_earned(@rules, @log, @credits, @log.filings.size)
  claim are_misassigned(@rules, @log, @misassigned)
  claim are_anchored(@rules, @log, @anchored)
  claim are_candidates(@rules, @log, @counts_redrawn, @candidates)
  claim @groups.suit(@rules, @log, @candidates)
  claim @panels.are_for(@rules, @log.filings)

// With `counts_redrawn`, a related case can be evidence in the runs that redraw it.
pub fn Docket.new(take rules: Rules, take log: CaseLog, counts_redrawn: Bool = false) -> Docket {
  require check_form(rules, log)

  // No case is dropped, changed or moved.
  claim result.log == old log
  claim result.rules == old rules
  claim result.counts_redrawn == counts_redrawn

  panels = Panels.of(rules, log.filings)
  credits = leave.credits_of(rules, log, panels)
  misassigned = find_misassigned(rules, log, panels)
  anchored = find_anchored(rules, log, misassigned)
  candidates = find_candidates(rules, log, panels, misassigned, anchored, counts_redrawn)
  Docket { rules, log, panels, credits, misassigned, anchored, candidates, counts_redrawn }
}

pub fn Docket.form_groups(edit self, all_keys: [Keys], min_cases: MinCases) {
  claim @groups.are_formed(@rules, @log, @candidates, all_keys, min_cases)
  claim @has_same_court(old self) and @counts_redrawn == old @counts_redrawn

  @groups = Groups.of(self, all_keys, min_cases)
}

pub inline fn Docket.entry(self, id: CaseId) -> Entry { Entry.of(@log, @panels, id) }

pub fn Docket.size(self) -> Size { @log.cases.size }

// Returns the case that this one follows, if each run goes by its own judge for that.
pub inline fn Docket.followed_case(self, id: CaseId) -> CaseId? {
  anchoring.followed_case(@log, @anchored, id)
}

// Returns the judge of the case that this one follows. `judge_in` says who got a case in the run.
pub inline fn Docket.earlier_judge(self, id: CaseId, judge_in: fn(CaseId) -> JudgeId?) -> JudgeId? {
  judge_in(@followed_case(id) else return @log.earlier_judge(@log.cases[id]))
}

// This is short for `is_open_to` with the docket's rules and log.
pub spec fn Docket.is_open_to(self, id: Int, judge: Int) -> Bool {
  opaque

  claim if result {
    0 <= id < @log.cases.size and 0 <= judge < @rules.judges.size
  }

  is_open_to(@rules, @log, id, judge)
}

// The dockets differ only in what they count, if at all.
pub spec fn Docket.has_same_court(self, other: Docket) -> Bool {
  identical(@rules, other.rules)
    and identical(@log, other.log)
    and identical(@credits, other.credits)
}

// `--redrawn` leaves the court as it is. That's all that a draw or a breach depends on.
pub proof fn redrawn_leaves_the_court(rules: Rules, log: CaseLog) {
  require check_form(rules, log)
  claim if Docket.new(rules, log, counts_redrawn: true) returns counting {
    if Docket.new(rules, log) returns usual { counting.has_same_court(usual) }
  }
}
