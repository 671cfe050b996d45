// What the log shows by itself, with no replays. It has all that the report needs of the docket, so
// that can be freed before the replays start.
import parallel
import time { Date }
import ./breaches { Fault }
import ./case_log { CaseId }
import ./docket { Docket }
import ./eligibility { Entry }
import ./groups { Group, GroupId, MinCases }
import ./model
import ./rules { JudgeId, Rules, TypeId }
import ./tally { Tally, tally_of }
import ./trust { Trusted }

pub data Review {
  rules: Rules,
  groups: List<Group>,
  min_cases: MinCases,
  has_candidates: List<Bool>,  // by type of case
  case_count: Size,
  related_count: Size,
  redrawn_count: Int,  // the related cases that are evidence in the log
  actual: Tally,
  breaches: List<(ListedCase, Fault)>,
  with_no_judge: List<ListedCase>,  // These are the same in every replay.
  trusted: List<Trusted>,           // by judge
}

pub data ListedCase { number: Text, date: Date, case_type: TypeId, judge: JudgeId? }

pub fn Review.of(docket: Docket) -> Review {
  // What's passed on to the report is just the breaches, each with its own case and its fault.
  spec found_in_log = breaches.find(docket)
  claim result.breaches.size == found_in_log.size
  claim every i, breach in found_in_log {
    is_listing(docket, breach.case, result.breaches[i].0) and result.breaches[i].1 == breach.fault
  }

  claim result.actual == tally_of(docket, model.logged(docket))

  // The audit goes by these to decide which shares to compare.
  claim result.rules == docket.rules and result.groups == docket.groups.list
  claim result.min_cases == docket.groups.min_cases
  claim are_types_with_candidates(docket, docket.log.cases.size, result.has_candidates)

  // A case is reported as having no judge just if nobody is eligible for it.
  claim result.with_no_judge.size == closed_cases(docket, docket.log.cases.size).size
  claim every i, id in closed_cases(docket, docket.log.cases.size) {
    is_listing(docket, id, result.with_no_judge[i])
  }

  claim trust.are_counts_of(docket, docket.log.cases.size, result.trusted)

  (found, (actual, with_no_judge, trusted)) = parallel.both_complete(
    () => breaches.find(docket),
    () => (Tally.actual(docket), cases_with_no_judge(docket), trust.by_judge(docket)),
  )

  Review {
    rules: docket.rules,
    groups: docket.groups.list,
    min_cases: docket.groups.min_cases,
    has_candidates: types_with_candidates(docket),
    case_count: docket.size(),
    related_count: docket.log.cases.count(case => case.follows is not none),
    redrawn_count: tally.redrawn_in_log(docket),
    actual,
    breaches: found.map(breach => (listed(docket, breach.case), breach.fault)),
    with_no_judge,
    trusted,
  }
}

// A group that has enough candidates may still have had too few of them redrawn in the log.
pub fn Review.shows_group(self, id: GroupId) -> Bool { @actual.groups[id].sum() >= @min_cases }

fn types_with_candidates(docket: Docket) -> List<Bool> {
  claim are_types_with_candidates(docket, docket.log.cases.size, result)

  var found = List.filled(docket.rules.case_types.size, false)
  for id, case in docket.log.cases {
    if docket.candidates[id] { found[docket.log.filings[case.filing].case_type] = true }
  }

  found
}

fn cases_with_no_judge(docket: Docket) -> List<ListedCase> {
  spec ids = closed_cases(docket, docket.log.cases.size)
  claim result.size == ids.size and every i, id in ids { is_listing(docket, id, result[i]) }

  var cases = List<ListedCase>()
  for id in 0..docket.size() {
    invariant cases.size == closed_cases(docket, id).size
    invariant every i, done in closed_cases(docket, id) { is_listing(docket, done, cases[i]) }

    proof model.panel_is_open(docket, id)
    if docket.entry(id).eligible.is_empty() { cases.push(listed(docket, id)) }
  }

  cases
}

fn listed(docket: Docket, id: CaseId) -> ListedCase {
  claim is_listing(docket, id, result)

  Entry { case, filing, .. } = docket.entry(id)
  ListedCase {
    number: docket.log.number(id),
    date: filing.date,
    case_type: filing.case_type,
    judge: case.judge,
  }
}

// For each type, whether any of the first `end` cases is a candidate of that type.
spec fn are_types_with_candidates(docket: Docket, end: Int, found: [Bool]) -> Bool {
  found.size == docket.rules.case_types.size and every case_type, flag in found {
    flag == any id in 0..min(end, docket.candidates.size) {
      docket.candidates[id] and model.type_of(docket, id) == case_type
    }
  }
}

// Those of the first `end` cases that no judge is eligible for.
spec fn closed_cases(docket: Docket, end: Int) -> [Int] {
  if end <= 0 { return [] }
  is_open = any judge in 0..docket.rules.judges.size { docket.is_open_to(end - 1, judge) }
  if is_open { closed_cases(docket, end - 1) } else { closed_cases(docket, end - 1) + [end - 1] }
}

spec fn is_listing(docket: Docket, id: Int, listing: ListedCase) -> Bool {
  case = docket.log.cases.get(id) else return false
  filing = docket.log.filings[case.filing]
  listing.date == filing.date
    and listing.case_type == filing.case_type
    and listing.judge == case.judge
    and listing.number == docket.log.number(id)
}
