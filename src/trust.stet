// The log can't show whether a recusal is true, or whether two cases are really related. These
// counts say whose to check.
import ./docket { Docket }

// One judge's cases. The first two count those that the log gives them, breaches included.
pub data Trusted { related: Int = 0, with_recusal: Int = 0, recused: Int = 0 }

pub fn by_judge(docket: Docket) -> List<Trusted> {
  claim are_counts_of(docket, docket.log.cases.size, result)

  var counts = List.filled(docket.rules.judges.size, Trusted {})
  for case in docket.log.cases {
    recused = docket.log.filings[case.filing].recused
    if case.judge is some(judge) {
      counts[judge].related += Int(case.follows is not none)
      counts[judge].with_recusal += Int(not recused.is_empty())
    }

    // A row may name a judge twice.
    if not recused.is_empty() {
      for judge, edit count in counts { count.recused += Int(recused.has(judge)) }
    }
  }

  counts
}

// These are each judge's counts of the first `end` cases.
pub spec fn are_counts_of(docket: Docket, end: Int, counts: [Trusted]) -> Bool {
  require 0 <= end <= docket.log.cases.size

  cases = docket.log.cases[..end]
  counts.size == docket.rules.judges.size and every judge, count in counts {
    count.related == cases.count(case => case.judge == judge and case.follows is not none)
      and count.with_recusal
        == cases.count(case => case.judge == judge and docket.log.recused_from(case).size > 0)
      and count.recused == cases.count(case => docket.log.recused_from(case).has(judge))
  }
}
