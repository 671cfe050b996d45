// A judge on leave falls behind, and would be flooded with cases on their return. Unless the rules
// say that the leave is to be made up, they're credited with what the others took on meanwhile.
part proofs/leave

import time { Date }
import ./case_log { CaseLog, Filing }
import ./eligibility { Panels, is_eligible, lists_the_eligible }
import ./rules { Judge, JudgeId, PoolId, Rules }

// An addition to a balance, in hundredths of a point. It's paid before the cases of its date.
pub data Credit { date: Date, pool: PoolId, judge: JudgeId, amount: Int }

// One case's part of a credit is small, so it's kept to this many more places until it's paid.
// With those, the largest credits need more than 64 bits.
const precision = 10_000

// The credits that haven't been paid yet, by judge and then by pool, and who is earning them today.
type Owed { by_judge: List<List<i128>>, excused: List<JudgeId> = [] }

// Returns every credit, in the order that they're paid.
pub fn credits_of(rules: Rules, log: CaseLog, panels: Panels) -> List<Credit> {
  proved require are_by_date(log.filings), panels.are_for(rules, log.filings)
  claim are_in_order(rules, result)
  claim are_what_is_earned(rules, log, result, log.filings.size)

  loads = log.loads(rules)
  var owed = Owed.new(rules), credits = List<Credit>()
  for id, filing in log.filings {
    invariant owed.is_after(rules, log, id)
    invariant if id > 0 { owed.is_for_day(rules, log.filings[id - 1].date) }

    if id == 0 or filing.date != log.filings[id - 1].date {
      due = owed.start_day(rules, filing.date)
      proof new_day_is_paid(rules, log, credits, due, id)
      credits.append(due)
    }

    owed.add_cases(rules, filing, panels.for_filing(id), loads[id])
  }

  credits
}

fn Owed.new(rules: Rules) -> Owed {
  Owed { by_judge: List.filled(rules.judges.size, List.filled(rules.pools.size, i128(0))) }
}

// Credits each excused judge with what `count` of today's cases would add to every eligible judge's
// balance, if each could be divided among them.
fn Owed.add_cases(edit self, rules: Rules, filing: Filing, eligible: [JudgeId], count: Int) {
  proved require @suits(rules), @is_for_day(rules, filing.date)
  proved require lists_the_eligible(rules, filing, eligible)
  claim @suits(rules) and @excused == old @excused
  claim every judge in 0..rules.judges.size {
    every pool in 0..rules.pools.size {
      @by_judge[judge][pool]
        == (old @by_judge)[judge][pool] + earned(rules, filing, count, pool, judge)
    }
  }

  proof shares_by_seat(rules, filing, eligible, eligible.size)
  if eligible.is_empty() { return }
  case_type = rules.case_types[filing.case_type]
  amount = case_type.weight.units * 100 * precision / eligible.sum(id => rules.judges[id].share)
  for at, id in @excused {
    invariant every judge in 0..rules.judges.size {
      every pool in 0..rules.pools.size {
        @by_judge[judge][pool]
          == (old @by_judge)[judge][pool]
            + if @excused[..at].has(judge) { earned(rules, filing, count, pool, judge) } else { 0 }
      }
    }

    if rules.judges[id].hears.has(filing.case_type) and not filing.recused.has(id) {
      @by_judge[id][case_type.pool] += i128(count) * amount
    }
  }
}

// Pays the judges who are back by this date.
fn Owed.start_day(edit self, rules: Rules, date: Date) -> List<Credit> {
  proved require @suits(rules)
  proved require every row in @by_judge {
    every amount in row { amount >= 0 }
  }

  claim @suits(rules) and @is_for_day(rules, date)
  claim are_all_on(rules, result, date)
  claim every judge in 0..rules.judges.size {
    every pool in 0..rules.pools.size { @has_settled(old self, rules, date, result, pool, judge) }
  }

  var credits = List<Credit>()
  @excused.clear()
  for judge in 0..rules.judges.size {
    if is_excused(rules.judges[judge], date) { @excused.push(judge) }
    for pool in 0..rules.pools.size {
      invariant @suits(rules) and are_all_on(rules, credits, date)
      invariant @has_settled_up_to(old self, rules, date, credits, pool, judge)

      edit owed = @by_judge[judge][pool]
      if owed > 0 and not rules.judges[judge].is_on_leave(date) {
        credits.push(Credit { date, pool, judge, amount: Int(owed / precision) })
        owed = 0
      }
    }
  }

  credits
}

fn is_excused(judge: Judge, date: Date) -> Bool {
  judge.leave.any(leave => leave.covers(date) and not leave.make_up)
}

// By the date of each of the first `end` filings, each balance has been paid just what it earned.
pub spec fn are_what_is_earned(rules: Rules, log: CaseLog, credits: [Credit], end: Int) -> Bool {
  opaque
  every id in 0..min(end, log.filings.size) {
    every judge in 0..rules.judges.size {
      every pool in 0..rules.pools.size {
        total_by(credits, log.filings[id].date.day_number(), pool, judge)
          == paid(rules, log, id + 1, pool, judge)
      }
    }
  }
}

pub spec fn total_by(credits: [Credit], day: Int, pool: Int, judge: Int) -> Int {
  credits.sum(credit => {
    is_theirs = credit.pool == pool and credit.judge == judge
    if is_theirs and credit.date.day_number() <= day { credit.amount } else { 0 }
  })
}

// What a judge has been paid by the last of the first `end` filings. It's paid on their return, and
// rounded down.
spec fn paid(rules: Rules, log: CaseLog, end: Int, pool: Int, judge: Int) -> Int {
  if end <= 0 or end > log.filings.size { return 0 }
  before = paid(rules, log, end - 1, pool, judge)
  if is_away(rules, log.filings[end - 1].date, judge) { return before }
  before + unpaid(rules, log, end - 1, pool, judge) / 10_000
}

// What they've earned since they were last at work, in ten-thousandths of a balance's unit.
spec fn unpaid(rules: Rules, log: CaseLog, end: Int, pool: Int, judge: Int) -> Int {
  claim result >= 0

  if end <= 0 or end > log.filings.size { return 0 }
  filing = log.filings[end - 1]
  if not is_away(rules, filing.date, judge) { return 0 }
  count = log.load_of(rules, end - 1, log.cases.size)
  unpaid(rules, log, end - 1, pool, judge) + earned(rules, filing, count, pool, judge)
}

// What `count` cases earn for a judge who missed them only by a leave that needn't be made up.
spec fn earned(rules: Rules, filing: Filing, count: Int, pool: Int, judge: Int) -> Int {
  claim if count >= 0 { result >= 0 }
  claim is_away(rules, filing.date, judge) or result == 0

  if not is_let_off(rules, filing.date, judge) { return 0 }
  case_type = rules.case_types.get(filing.case_type) else return 0
  could_hear = rules.judges[judge].hears.has(filing.case_type) and not filing.recused.has(judge)
  shares = eligible_shares(rules, filing, rules.judges.size)
  if not could_hear or case_type.pool != pool or shares == 0 { return 0 }
  count * (case_type.weight.units * 100 * 10_000 / shares)
}

// The sum of the shares of those of the first `end` judges who are eligible.
spec fn eligible_shares(rules: Rules, filing: Filing, end: Int) -> Int {
  claim result >= 0

  if end <= 0 { return 0 }
  eligible_shares(rules, filing, end - 1)
    + if is_eligible(rules, filing, end - 1) { rules.judges[end - 1].share } else { 0 }
}

spec fn is_away(rules: Rules, date: Date, judge: Int) -> Bool {
  0 <= judge < rules.judges.size
    and any leave in rules.judges[judge].leave { leave.from <= date and date <= leave.to }
}

spec fn is_let_off(rules: Rules, date: Date, judge: Int) -> Bool {
  0 <= judge < rules.judges.size and any leave in rules.judges[judge].leave {
    leave.from <= date and date <= leave.to and not leave.make_up
  }
}

pub spec fn are_in_order(rules: Rules, credits: [Credit]) -> Bool {
  (every credit in credits {
    credit.pool < rules.pools.size and credit.judge < rules.judges.size and credit.amount >= 0
  })
    and (every j in 0..credits.size {
      every i in 0..j { credits[i].date.day_number() <= credits[j].date.day_number() }
    })
}

pub spec fn are_by_date(filings: [Filing]) -> Bool {
  every j in 0..filings.size {
    every i in 0..j { filings[i].date.day_number() <= filings[j].date.day_number() }
  }
}
