// How many cases each judge got, in the log or in one replay.
import ./case_log { CaseId, Position }
import ./docket { Docket, may_take }

// `evidence` is by type of case and then by judge. `set_aside` has each judge's other cases.
pub data Tally { evidence: List<List<u32>>, set_aside: List<u32> }

// `judge_of` says who got each case. The claims need it to answer for any position, even one
// that it's never asked about.
pub fn Tally.of(docket: Docket, judge_of: pure fn(CaseId) -> Position?) -> Tally {
  // A count is exactly the independent cases of that type that went to that judge.
  claim result.evidence.size == docket.rules.case_types.size
  claim every counts in result.evidence { counts.size == docket.rules.judges.size }
  claim every case_type, counts in result.evidence {
    every judge, count in counts {
      count == evidence_count(docket, judge_of, case_type, judge, docket.log.cases.size)
    }
  }

  zeros = List.filled(docket.rules.judges.size, u32(0))
  var evidence = List.filled(docket.rules.case_types.size, zeros), set_aside = zeros
  for id in 0..docket.size() {
    invariant every case_type, counts in evidence {
      every judge, count in counts {
        count == evidence_count(docket, judge_of, case_type, judge, id)
      }
    }

    judge = judge_of(id) else continue
    entry = docket.entry(id)
    if entry.is_evidence() {
      evidence[entry.filing.case_type][judge] += 1
    } else {
      set_aside[judge] += 1
    }
  }

  Tally { evidence, set_aside }
}

pub fn Tally.actual(docket: Docket) -> Tally {
  Tally.of(docket, id => docket.log.cases.get(id)?.judge)
}

// The number of cases of each type that are evidence, and then of those that are set aside.
pub fn Tally.totals(self) -> List<Int> {
  @evidence.map(counts => counts.sum()) + [@set_aside.sum()]
}

// Counts among the first `end` cases.
spec fn evidence_count(
  docket: Docket,
  judge_of: pure fn(CaseId) -> Position?,
  case_type: Int,
  judge: Int,
  end: Int,
) -> Int {
  if end <= 0 or end > docket.log.cases.size { return 0 }
  case = docket.log.cases[end - 1]
  counts = case.follows is none
    and case.filing < docket.log.filings.size
    and docket.log.filings[case.filing].case_type == case_type
    and (case.judge is some(actual) and may_take(docket, case, actual))
    and (judge_of(end - 1) is some(got) and got == judge)
  evidence_count(docket, judge_of, case_type, judge, end - 1) + Int(counts)
}
