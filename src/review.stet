// What the log shows by itself, with no replays. It has all that the report needs of the docket, so
// that can be freed before the replays start.
import parallel
import time { Date }
import ./breaches { Fault }
import ./case_log { CaseId }
import ./docket { Docket, Entry }
import ./model
import ./rules { JudgeId, Rules, TypeId }
import ./tally { Tally, tally_of }

pub data Review {
  rules: Rules,
  case_count: Size,
  related_count: Size,
  actual: Tally,
  breaches: List<(ListedCase, Fault)>,
  with_no_judge: List<ListedCase>,  // These are the same in every replay.
}

pub data ListedCase { number: Text, date: Date, case_type: TypeId, judge: JudgeId? }

pub fn Review.of(docket: Docket) -> Review {
  // What's passed on to the report is just the breaches, each with its own case and its fault.
  spec found_in_log = breaches.find(docket)
  claim result.breaches.size == found_in_log.size
  claim every i, breach in found_in_log {
    result.breaches[i] == (listed(docket, breach.case), breach.fault)
  }

  claim result.actual == tally_of(docket, model.logged(docket))

  (found, (actual, with_no_judge)) = parallel.both_complete(
    () => breaches.find(docket),
    () => (Tally.actual(docket), cases_with_no_judge(docket)),
  )

  Review {
    rules: docket.rules,
    case_count: docket.size(),
    related_count: docket.log.cases.count(case => case.follows is not none),
    actual,
    breaches: found.map(breach => (listed(docket, breach.case), breach.fault)),
    with_no_judge,
  }
}

fn cases_with_no_judge(docket: Docket) -> List<ListedCase> {
  var cases = List<ListedCase>()
  for id in 0..docket.size() {
    if docket.entry(id).eligible.is_empty() { cases.push(listed(docket, id)) }
  }

  cases
}

fn listed(docket: Docket, id: CaseId) -> ListedCase {
  Entry { case, filing, .. } = docket.entry(id)
  ListedCase {
    number: docket.log.number(id),
    date: filing.date,
    case_type: filing.case_type,
    judge: case.judge,
  }
}
