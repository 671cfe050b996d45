// The year's cases, with all that's the same in every replay: who may take each case, whether it
// could be evidence, whether its workload or its earlier judge is the log's, and its groups.
part proofs/docket

import ./anchoring { are_anchored, find_anchored, is_anchored }
import ./case_log { Case, CaseId, CaseLog, Filing, Position }
import ./eligibility { Entry, Panels, is_open_to }
import ./form { check_form, is_well_formed }
import ./groups { Groups, MinCases }
import ./keys { Keys }
import ./leave { Credit }
import ./misassignment { are_misassigned, find_misassigned, is_misassigned }
import ./rules { JudgeId, Rules }

// The credits are in the order that they're paid. A case is a *candidate* if it could count toward
// the shares that are tested.
pub type Docket {
  pub readonly rules: Rules,
  pub readonly log: CaseLog,
  pub readonly panels: Panels,
  pub readonly credits: List<Credit>,
  pub readonly misassigned: List<Bool>,  // by case
  pub readonly anchored: List<Bool>,     // by case
  pub readonly candidates: List<Bool>,   // by case
  pub readonly counts_redrawn: Bool = false,
  pub readonly groups: Groups = Groups {},
}
  claim is_well_formed(@rules, @log)
  claim leave.are_in_order(@rules, @credits)
  claim leave.are_what_is_earned(@rules, @log, @credits, @log.filings.size)
  claim are_misassigned(@rules, @log, @misassigned)
  claim are_anchored(@rules, @log, @anchored)
  claim @candidates.size == @log.cases.size
  claim every id, flag in @candidates { flag == is_candidate(@rules, @log, @counts_redrawn, id) }
  claim @groups.suit(@rules, @log, @candidates)
  claim @panels.are_for(@rules, @log.filings)

pub fn Docket.new(take rules: Rules, take log: CaseLog) -> Docket {
  require check_form(rules, log)

  // No case is dropped, changed or moved.
  claim result.log == old log
  claim result.rules == old rules
  claim not result.counts_redrawn

  panels = Panels.of(rules, log.filings)
  credits = leave.credits_of(rules, log, panels)
  misassigned = find_misassigned(rules, log, panels)
  anchored = find_anchored(rules, log, misassigned)

  // No draw gave a case to nobody, or to an ineligible judge.
  candidates = log.cases.map(case => {
    case.follows is none and case.judge is some(judge) and panels.for_filing(case.filing).has(judge)
  })

  Docket { rules, log, panels, credits, misassigned, anchored, candidates }
}

// Lets a related case be evidence in the runs that redraw it. A breach is still set aside.
pub fn Docket.count_redrawn(edit self) {
  require @groups.ids.is_empty()
  claim @counts_redrawn and @has_same_court(old self)

  @candidates = @candidates_with_redrawn()
  @counts_redrawn = true
}

// One draw can decide whether a whole family is redrawn. If all of a large one counted, huge counts
// would be common in the replays, and would hide any steering.
const max_family_candidates = 10

fn Docket.candidates_with_redrawn(self) -> List<Bool> {
  claim result.size == @log.cases.size
  claim every id, flag in result { flag == is_candidate(@rules, @log, true, id) }

  var candidates = List<Bool>(), heads = List<Position>()
  var family_sizes = List.filled(@size(), u32(0))  // by head
  for id, case in @log.cases {
    invariant candidates.size == id and heads.size == id and family_sizes.size == @log.cases.size
    invariant every done, flag in candidates { flag == is_candidate(@rules, @log, true, done) }
    invariant every done, head in heads { head == head_of(@rules, @log, done) }
    invariant every head, size in family_sizes { size == family_size(@rules, @log, head, id) }

    head = if @followed_case(id) is some(earlier) { heads[earlier] } else { u32(id) }
    heads.push(head)
    counts = case.judge is not none and not @misassigned[id] and @could_redraw(id)
    if counts and head != id { family_sizes[head] += 1 }
    candidates.push(
      if case.follows is none {
        @candidates[id]
      } else {
        counts and family_sizes[head] <= max_family_candidates
      }
    )
  }

  candidates
}

fn Docket.could_redraw(self, id: CaseId) -> Bool {
  claim result == could_be_redrawn(@rules, @log, id)

  entry = @entry(id)
  earlier = @followed_case(id)
    else return @log.earlier_judge(entry.case) is some(judge) and not entry.eligible.has(judge)

  // Whoever is recused here didn't have the earlier case in the log, or this would be anchored. So
  // only a replay could redraw it for that.
  entry.filing.recused.is_empty()
    and @entry(earlier).eligible.any(judge => not entry.eligible.has(judge))
}

pub fn Docket.form_groups(edit self, all_keys: [Keys], min_cases: MinCases) {
  claim @groups.are_formed(@rules, @log, @candidates, all_keys, min_cases)
  claim @has_same_court(old self) and @counts_redrawn == old @counts_redrawn

  @groups = Groups.of(self, all_keys, min_cases)
}

pub inline fn Docket.entry(self, id: CaseId) -> Entry { Entry.of(@log, @panels, id) }

pub fn Docket.size(self) -> Size { @log.cases.size }

// Returns the case that this one follows, if each run goes by its own judge for that.
pub inline fn Docket.followed_case(self, id: CaseId) -> CaseId? {
  anchoring.followed_case(@log, @anchored, id)
}

// Returns the judge of the case that this one follows. `judge_in` says who got a case in the run.
pub inline fn Docket.earlier_judge(self, id: CaseId, judge_in: fn(CaseId) -> JudgeId?) -> JudgeId? {
  judge_in(@followed_case(id) else return @log.earlier_judge(@log.cases[id]))
}

// This is short for `is_open_to` with the docket's rules and log.
pub spec fn Docket.is_open_to(self, id: Int, judge: Int) -> Bool {
  opaque

  claim if result {
    0 <= id < @log.cases.size and 0 <= judge < @rules.judges.size
  }

  is_open_to(@rules, @log, id, judge)
}

// The log gives the case to an eligible judge. It's independent, or else it could count as redrawn,
// such cases do count, and it's a head or among the first ten in its family.
pub spec fn is_candidate(rules: Rules, log: CaseLog, counts_redrawn: Bool, id: Int) -> Bool {
  case = log.cases.get(id) else return false
  case.judge is some(judge)
    and is_open_to(rules, log, id, judge)
    and (case.follows is none
      or (counts_redrawn and could_count(rules, log, id) and is_early_in_family(rules, log, id)))
}

// The log gives the case to someone, and it's no breach and could be redrawn.
pub spec fn could_count(rules: Rules, log: CaseLog, id: Int) -> Bool {
  log.cases.get(id)?.judge is not none
    and not is_misassigned(rules, log, id)
    and could_be_redrawn(rules, log, id)
}

pub spec fn is_early_in_family(rules: Rules, log: CaseLog, id: Int) -> Bool {
  opaque
  head = head_of(rules, log, id)
  head == id or family_size(rules, log, head, id) < 10
}

// A *head* is independent, anchored, or follows a case from before the log. Any other case is in
// the *family* of the first head among its earlier cases.
pub spec fn head_of(rules: Rules, log: CaseLog, id: Int) -> Int {
  decreases max(id, 0)
  claim result == id or 0 <= result < id

  some(:in_log(earlier)) = log.cases.get(id)?.follows else return id
  if earlier >= id or is_anchored(rules, log, id) { id } else { head_of(rules, log, earlier) }
}

// How many of the first `end` cases are in this head's family, and could count.
spec fn family_size(rules: Rules, log: CaseLog, head: Int, end: Int) -> Int {
  claim 0 <= result <= max(end, 0) and (end > head or result == 0)

  if end <= 0 { return 0 }
  is_member = end - 1 != head and head_of(rules, log, end - 1) == head
  family_size(rules, log, head, end - 1) + Int(is_member and could_count(rules, log, end - 1))
}

// However large a family is, no more than ten of it are candidates.
pub proof fn families_have_few_candidates(docket: Docket, head: Int, end: Int) {
  spec (rules, log) = (docket.rules, docket.log)

  require 0 <= end <= log.cases.size
  decreases end

  claim range_list(0, end).count(id => {
    id != head and head_of(rules, log, id) == head and docket.candidates.get(id) == true
  }) <= min(family_size(rules, log, head, end), 10)

  if end > 0 { families_have_few_candidates(docket, head, end - 1) }
}

// Its earlier case could have a judge who isn't eligible for it, in the log or in a replay. Unless
// it's anchored, one that follows a case in the log mustn't have a recusal.
pub spec fn could_be_redrawn(rules: Rules, log: CaseLog, id: Int) -> Bool {
  opaque
  case = log.cases.get(id) else return false
  match case.follows {
    none => false
    some(:before_log(judge)) => not is_open_to(rules, log, id, judge)
    some(:in_log(earlier)) if is_anchored(rules, log, id) =>
      log.cases.get(earlier)?.judge is some(judge) and not is_open_to(rules, log, id, judge)
    some(:in_log(earlier)) => log.recused_from(case).size == 0
      and any judge in 0..rules.judges.size {
        is_open_to(rules, log, earlier, judge) and not is_open_to(rules, log, id, judge)
      }
  }
}

// An honest court's luck doesn't choose what's compared. Logs that differ only in who got the
// cases, and misassign none and anchor the same ones, have the same candidates.
pub proof fn luck_changes_no_candidate(a: Docket, b: Docket, id: Int) {
  require differ_by_luck(a, b), 0 <= id < a.log.cases.size
  claim a.candidates[id] == b.candidates[id]

  luck_changes_no_case(a, b, id)
  luck_changes_no_family(a, b, head_of(a.rules, a.log, id), id)
}

spec fn differ_by_luck(a: Docket, b: Docket) -> Bool {
  identical(a.rules, b.rules)
    and identical(a.log.filings, b.log.filings)
    and a.counts_redrawn == b.counts_redrawn
    and a.log.cases.size == b.log.cases.size
    and a.anchored == b.anchored
    and every i, case in a.log.cases {
      case.filing == b.log.cases[i].filing
        and case.follows == b.log.cases[i].follows
        and not (a.misassigned[i] or b.misassigned[i])
    }
}

// The dockets differ only in what they count, if at all.
pub spec fn Docket.has_same_court(self, other: Docket) -> Bool {
  identical(@rules, other.rules)
    and identical(@log, other.log)
    and identical(@credits, other.credits)
}
