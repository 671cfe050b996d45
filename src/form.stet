// What the proofs take for granted of the rules and the log. The readers only make such input. That
// isn't proved, so it's checked.
import ./case_log { CaseLog, Position }
import ./rules { Rules }

pub fn check_form(rules: Rules, log: CaseLog) -> Bool {
  claim if result { is_well_formed(rules, log) }

  filings = log.filings
  for id, filing in filings {
    if filing.case_type >= rules.case_types.size { return false }
    if id > 0 and filing.date < filings[id - 1].date { return false }
  }

  cases = log.cases
  for id, case in cases {
    if case.filing >= filings.size { return false }
    if case.judge is some(judge) and judge >= rules.judges.size { return false }
    if case.follows is some(:in_log(earlier)) and earlier >= id { return false }
    if case.follows is some(:before_log(judge)) and judge >= rules.judges.size { return false }
    if id > 0 and filings[case.filing].date < filings[cases[id - 1].filing].date { return false }
  }

  max(rules.judges.size, cases.size) <= Position.max_value()
    and rules.case_types.all(case_type => case_type.pool < rules.pools.size)
    and rules.judges.all(judge => judge.opening_balances.size == rules.pools.size)
}

// Every position is in range, a case only follows an earlier one, and dates never go backward.
pub spec fn is_well_formed(rules: Rules, log: CaseLog) -> Bool {
  max(rules.judges.size, log.cases.size) < 1 << 32
    and (every case_type in rules.case_types { case_type.pool < rules.pools.size })
    and (every judge in rules.judges { judge.opening_balances.size == rules.pools.size })
    and (every filing in log.filings { filing.case_type < rules.case_types.size })
    and (every id in 0..log.cases.size { is_valid_case(rules, log, id) })
    and (every j in 0..log.filings.size {
      every i in 0..j {
        log.filings[i].date.day_number() <= log.filings[j].date.day_number()
      }
    })
    and (every j in 0..log.cases.size {
      every i in 0..j { day_in(log, i) <= day_in(log, j) }
    })
}

spec fn is_valid_case(rules: Rules, log: CaseLog, id: Int) -> Bool {
  require 0 <= id < log.cases.size

  case = log.cases[id]
  case.filing < log.filings.size
    and (if case.judge is some(judge) { judge < rules.judges.size })
    and (if case.follows is some(:in_log(earlier)) { earlier < id })
    and (if case.follows is some(:before_log(judge)) { judge < rules.judges.size })
}

pub spec fn day_in(log: CaseLog, id: Int) -> Int {
  if 0 <= id < log.cases.size and log.cases[id].filing < log.filings.size {
    log.filings[log.cases[id].filing].date.day_number()
  } else {
    0
  }
}
