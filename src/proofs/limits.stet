part of script

// No balance of any replay is ever worse than the worst.
pub proof fn no_balance_is_worse(
  docket: Docket,
  seed: u64,
  number: Int,
  paid: Int,
  end: Int,
  pool: Int,
  judge: Int,
) {
  require 0 <= paid <= docket.credits.size, 0 <= end <= docket.log.cases.size, 0 <= judge

  spec year = model.replayed(docket, seed, number)
  claim 0
    <= model.balance(docket, year, paid, end, pool, judge)
    <= worst_balance(docket, pool, judge)

  charges_are_no_worse(docket, seed, number, end, docket.log.cases.size, pool, judge)
}

proof fn charges_are_no_worse(
  docket: Docket,
  seed: u64,
  number: Int,
  end: Int,
  later: Int,
  pool: Int,
  judge: Int,
) {
  require 0 <= end <= later <= docket.log.cases.size, 0 <= judge
  decreases later
  claim model.charged(docket, model.replayed(docket, seed, number), end, pool, judge)
    <= most_charged(docket, later, pool, judge) + wrongly_charged(docket, later, pool, judge)

  if later > 0 {
    model.case_goes_to_eligible_judge(docket, seed, number, later - 1)
    charges_are_no_worse(docket, seed, number, min(end, later - 1), later - 1, pool, judge)
  }
}

// `highest` has the first `paid` credits, the first `filings` filings, and the next one for `done`.
spec fn is_worst_so_far(
  docket: Docket,
  highest: [[Int]],
  paid: Int,
  filings: Int,
  done: [JudgeId],
) -> Bool {
  highest.size == docket.rules.pools.size
    and (every row in highest { row.size == docket.rules.judges.size })
    and every pool in 0..highest.size {
      every judge in 0..docket.rules.judges.size {
        highest[pool][judge]
          == model.opening_balance(docket, pool, judge)
            + model.credited(docket.credits, paid, pool, judge)
            + most_by_filing(
              docket,
              filings + Int(done.has(judge)),
              docket.log.cases.size,
              pool,
              judge,
            )
      }
    }
}

// `highest` has all of that, and the wrong charges of the first `end` cases.
spec fn is_worst_up_to(docket: Docket, highest: [[Int]], end: Int) -> Bool {
  highest.size == docket.rules.pools.size
    and (every row in highest { row.size == docket.rules.judges.size })
    and every pool in 0..highest.size {
      every judge in 0..docket.rules.judges.size {
        highest[pool][judge]
          == worst_if_eligible(docket, pool, judge) + wrongly_charged(docket, end, pool, judge)
      }
    }
}

// `most_charged` for the first `end` cases, added up over the first `filings` filings.
spec fn most_by_filing(docket: Docket, filings: Int, end: Int, pool: Int, judge: Int) -> Int {
  if filings <= 0 { return 0 }
  most_by_filing(docket, filings - 1, end, pool, judge)
    + docket.log.load_of(docket.rules, filings - 1, end) * most_of_one(
      docket,
      filings - 1,
      pool,
      judge,
    )
}

spec fn most_of_one(docket: Docket, id: Int, pool: Int, judge: Int) -> Int {
  filing = docket.log.filings.get(id) else return 0
  case_type = docket.rules.case_types[filing.case_type]
  if case_type.pool != pool or not is_eligible(docket.rules, filing, judge) { return 0 }
  case_type.weight.units * 100 / docket.rules.judges[judge].share
}

proof fn one_more_case(docket: Docket, filings: Int, id: Int, pool: Int, judge: Int) {
  require 0 <= id < docket.log.cases.size

  spec case = docket.log.cases[id]
  spec adds = case.filing < filings and case.adds_workload(docket.rules)

  decreases filings

  claim most_by_filing(docket, filings, id + 1, pool, judge)
    == most_by_filing(docket, filings, id, pool, judge)
      + if adds { most_of_one(docket, case.filing, pool, judge) } else { 0 }

  if filings > 0 { one_more_case(docket, filings - 1, id, pool, judge) }
}

proof fn no_cases(docket: Docket, filings: Int, pool: Int, judge: Int) {
  claim most_by_filing(docket, filings, 0, pool, judge) == 0
}

proof fn filings_cover_cases(docket: Docket, end: Int, pool: Int, judge: Int) {
  require 0 <= end <= docket.log.cases.size
  decreases end
  claim most_by_filing(docket, docket.log.filings.size, end, pool, judge)
    == most_charged(docket, end, pool, judge)

  if end == 0 {
    no_cases(docket, docket.log.filings.size, pool, judge)
  } else {
    filings_cover_cases(docket, end - 1, pool, judge)
    one_more_case(docket, docket.log.filings.size, end - 1, pool, judge)
  }
}
