// A *candidate* is a case that could be evidence, in the log or in some replay. That's an
// independent case that a draw could have assigned, and with `--redrawn` some related ones too.
part proofs/candidates

import ./anchoring { are_anchored, followed_case, is_anchored }
import ./case_log { CaseId, CaseLog, Position }
import ./docket { Docket }
import ./eligibility { Entry, Panels, is_open_to }
import ./form { is_well_formed }
import ./misassignment { are_misassigned, is_misassigned }
import ./rules { Rules }

// Returns whether each case is one.
pub fn find_candidates(
  rules: Rules,
  log: CaseLog,
  panels: Panels,
  misassigned: [Bool],
  anchored: [Bool],
  counts_redrawn: Bool,
) -> List<Bool> {
  proved require is_well_formed(rules, log), panels.are_for(rules, log.filings)
  proved require are_misassigned(rules, log, misassigned), are_anchored(rules, log, anchored)
  claim are_candidates(rules, log, counts_redrawn, result)

  var candidates = List.filled_by(log.cases.size, id => {
    case = log.cases[id]
    if case.judge is none or misassigned[id] { return false }
    case.follows is none or (counts_redrawn and could_redraw(rules, log, panels, anchored, id))
  })

  if counts_redrawn { limit_families(rules, log, anchored, edit candidates) }
  candidates
}

fn could_redraw(rules: Rules, log: CaseLog, panels: Panels, anchored: [Bool], id: CaseId) -> Bool {
  proved require is_well_formed(rules, log), panels.are_for(rules, log.filings)
  proved require are_anchored(rules, log, anchored)
  claim result == could_be_redrawn(rules, log, id)

  entry = Entry.of(log, panels, id)
  earlier = followed_case(log, anchored, id)
    else return log.earlier_judge(entry.case) is some(judge) and not entry.eligible.has(judge)

  // Whoever is recused here didn't have the earlier case in the log, or this would be anchored. So
  // only a replay could redraw it for that.
  entry.filing.recused.is_empty()
    and Entry.of(log, panels, earlier).eligible.any(judge => not entry.eligible.has(judge))
}

// One draw can decide whether a whole family is redrawn. If all of a large one counted, huge counts
// would be common in the replays, and would hide any steering.
const max_family_candidates = 10

// Keeps only each family's first candidates. A head isn't in its own family.
fn limit_families(rules: Rules, log: CaseLog, anchored: [Bool], edit candidates: [Bool]) {
  proved require is_well_formed(rules, log), are_anchored(rules, log, anchored)
  proved require candidates.size == log.cases.size and every id, case in log.cases {
    case.follows is none or candidates[id] == could_count(rules, log, id)
  }

  claim every id, flag in candidates {
    flag == ((old candidates)[id] and is_early_in_family(rules, log, id))
  }

  var heads = List<Position>()
  var counted = List.filled(candidates.size, u32(0))  // by head
  for id in 0..candidates.size {
    invariant heads.size == id and counted.size == candidates.size
    invariant every done, head in heads { head == head_of(rules, log, done) }
    invariant every head, count in counted { count == countable_members(rules, log, head, id) }

    head = if followed_case(log, anchored, id) is some(earlier) { heads[earlier] } else { u32(id) }
    heads.push(head)
    if candidates[id] and head != id {
      counted[head] += 1
      candidates[id] = counted[head] <= max_family_candidates
    }
  }
}

pub spec fn are_candidates(
  rules: Rules,
  log: CaseLog,
  counts_redrawn: Bool,
  flags: [Bool],
) -> Bool {
  flags.size == log.cases.size
    and every id, flag in flags { flag == is_candidate(rules, log, counts_redrawn, id) }
}

// The log gives the case to an eligible judge. It's independent, or else it could count as redrawn,
// such cases do count, and it's a head or among the first ten in its family.
pub spec fn is_candidate(rules: Rules, log: CaseLog, counts_redrawn: Bool, id: Int) -> Bool {
  case = log.cases.get(id) else return false
  case.judge is some(judge)
    and is_open_to(rules, log, id, judge)
    and (case.follows is none
      or (counts_redrawn and could_count(rules, log, id) and is_early_in_family(rules, log, id)))
}

// The log gives the case to someone, and it's no breach and could be redrawn.
pub spec fn could_count(rules: Rules, log: CaseLog, id: Int) -> Bool {
  log.cases.get(id)?.judge is not none
    and not is_misassigned(rules, log, id)
    and could_be_redrawn(rules, log, id)
}

// Its earlier case could have a judge who isn't eligible for it, in the log or in a replay. Unless
// it's anchored, one that follows a case in the log mustn't have a recusal.
pub spec fn could_be_redrawn(rules: Rules, log: CaseLog, id: Int) -> Bool {
  opaque
  case = log.cases.get(id) else return false
  match case.follows {
    none => false
    some(:before_log(judge)) => not is_open_to(rules, log, id, judge)
    some(:in_log(earlier)) if is_anchored(rules, log, id) =>
      log.cases.get(earlier)?.judge is some(judge) and not is_open_to(rules, log, id, judge)
    some(:in_log(earlier)) => log.recused_from(case).size == 0
      and any judge in 0..rules.judges.size {
        is_open_to(rules, log, earlier, judge) and not is_open_to(rules, log, id, judge)
      }
  }
}

pub spec fn is_early_in_family(rules: Rules, log: CaseLog, id: Int) -> Bool {
  opaque
  head = head_of(rules, log, id)
  head == id or countable_members(rules, log, head, id) < 10
}

// A *head* is independent, anchored, or follows a case from before the log. Any other case is in
// the *family* of the first head among its earlier cases.
pub spec fn head_of(rules: Rules, log: CaseLog, id: Int) -> Int {
  decreases max(id, 0)
  claim result == id or 0 <= result < id

  some(:in_log(earlier)) = log.cases.get(id)?.follows else return id
  if earlier >= id or is_anchored(rules, log, id) { id } else { head_of(rules, log, earlier) }
}

// How many of the first `end` cases are in this head's family and could count, were it not for the
// limit.
spec fn countable_members(rules: Rules, log: CaseLog, head: Int, end: Int) -> Int {
  claim 0 <= result <= max(end, 0) and (end > head or result == 0)

  if end <= 0 { return 0 }
  is_member = end - 1 != head and head_of(rules, log, end - 1) == head
  countable_members(rules, log, head, end - 1) + Int(is_member and could_count(rules, log, end - 1))
}

// However large a family is, no more than ten of it are candidates.
pub proof fn families_have_few_candidates(docket: Docket, head: Int, end: Int) {
  spec (rules, log) = (docket.rules, docket.log)

  require 0 <= end <= log.cases.size
  decreases end

  claim range_list(0, end).count(id => {
    id != head and head_of(rules, log, id) == head and docket.candidates.get(id) == true
  }) <= min(countable_members(rules, log, head, end), 10)

  if end > 0 { families_have_few_candidates(docket, head, end - 1) }
}

// An honest court's luck doesn't choose what's compared. Logs that differ only in who got the
// cases, and misassign none and anchor the same ones, have the same candidates.
pub proof fn luck_changes_no_candidate(a: Docket, b: Docket, id: Int) {
  require differ_by_luck(a, b), 0 <= id < a.log.cases.size
  claim a.candidates[id] == b.candidates[id]

  luck_changes_no_case(a, b, id)
  luck_changes_no_family(a, b, head_of(a.rules, a.log, id), id)
}

spec fn differ_by_luck(a: Docket, b: Docket) -> Bool {
  identical(a.rules, b.rules)
    and identical(a.log.filings, b.log.filings)
    and a.counts_redrawn == b.counts_redrawn
    and a.log.cases.size == b.log.cases.size
    and a.anchored == b.anchored
    and every i, case in a.log.cases {
      case.filing == b.log.cases[i].filing
        and case.follows == b.log.cases[i].follows
        and not (a.misassigned[i] or b.misassigned[i])
    }
}
