// What the log shows by itself, with no replays. It has all that the report needs of the docket, so
// that can be freed before the replays start.
import parallel
import time { Date }
import ./breaches { Fault }
import ./case_log { CaseId }
import ./docket { Docket, Entry }
import ./groups { Group }
import ./model
import ./rules { JudgeId, Rules, TypeId }
import ./tally { Tally, tally_of }
import ./trust { Trusted }

pub data Review {
  rules: Rules,
  groups: List<Group>,
  case_count: Size,
  related_count: Size,
  actual: Tally,
  breaches: List<(ListedCase, Fault)>,
  with_no_judge: List<ListedCase>,  // These are the same in every replay.
  trusted: List<Trusted>,           // by judge
}

pub data ListedCase { number: Text, date: Date, case_type: TypeId, judge: JudgeId? }

pub fn Review.of(docket: Docket) -> Review {
  // What's passed on to the report is just the breaches, each with its own case and its fault.
  spec found_in_log = breaches.find(docket)
  claim result.breaches.size == found_in_log.size
  claim every i, breach in found_in_log {
    is_listing(docket, breach.case, result.breaches[i].0) and result.breaches[i].1 == breach.fault
  }

  claim result.actual == tally_of(docket, model.logged(docket))

  // The audit goes by these to decide which shares to compare.
  claim result.rules == docket.rules and result.groups == docket.groups.list

  // A case is reported as having no judge just if nobody is eligible for it.
  claim result.with_no_judge.size == closed_cases(docket, docket.log.cases.size).size
  claim every i, id in closed_cases(docket, docket.log.cases.size) {
    is_listing(docket, id, result.with_no_judge[i])
  }

  claim trust.are_counts_of(docket, docket.log.cases.size, result.trusted)

  (found, (actual, with_no_judge, trusted)) = parallel.both_complete(
    () => breaches.find(docket),
    () => (Tally.actual(docket), cases_with_no_judge(docket), trust.by_judge(docket)),
  )

  Review {
    rules: docket.rules,
    groups: docket.groups.list,
    case_count: docket.size(),
    related_count: docket.log.cases.count(case => case.follows is not none),
    actual,
    breaches: found.map(breach => (listed(docket, breach.case), breach.fault)),
    with_no_judge,
    trusted,
  }
}

fn cases_with_no_judge(docket: Docket) -> List<ListedCase> {
  spec ids = closed_cases(docket, docket.log.cases.size)
  claim result.size == ids.size and every i, id in ids { is_listing(docket, id, result[i]) }

  var cases = List<ListedCase>()
  for id in 0..docket.size() {
    invariant cases.size == closed_cases(docket, id).size
    invariant every i, done in closed_cases(docket, id) { is_listing(docket, done, cases[i]) }

    proof model.panel_is_open(docket, id)
    if docket.entry(id).eligible.is_empty() { cases.push(listed(docket, id)) }
  }

  cases
}

fn listed(docket: Docket, id: CaseId) -> ListedCase {
  claim is_listing(docket, id, result)

  Entry { case, filing, .. } = docket.entry(id)
  ListedCase {
    number: docket.log.number(id),
    date: filing.date,
    case_type: filing.case_type,
    judge: case.judge,
  }
}

// Those of the first `end` cases that no judge is eligible for.
spec fn closed_cases(docket: Docket, end: Int) -> [Int] {
  if end <= 0 { return [] }
  is_open = any judge in 0..docket.rules.judges.size { model.is_open_to(docket, end - 1, judge) }
  if is_open { closed_cases(docket, end - 1) } else { closed_cases(docket, end - 1) + [end - 1] }
}

spec fn is_listing(docket: Docket, id: Int, listing: ListedCase) -> Bool {
  case = docket.log.cases.get(id) else return false
  filing = docket.log.filings[case.filing]
  listing.date == filing.date
    and listing.case_type == filing.case_type
    and listing.judge == case.judge
    and listing.number == docket.log.number(id)
}
