part of leave

spec fn Owed.suits(self, rules: Rules) -> Bool {
  @by_judge.size == rules.judges.size and every row in @by_judge { row.size == rules.pools.size }
}

spec fn Owed.is_after(self, rules: Rules, log: CaseLog, end: Int) -> Bool {
  @suits(rules) and every judge in 0..rules.judges.size {
    every pool in 0..rules.pools.size {
      @by_judge[judge][pool] == unpaid(rules, log, end, pool, judge)
    }
  }
}

spec fn Owed.is_for_day(self, rules: Rules, date: Date) -> Bool {
  lists_the_excused(rules, date, @excused, rules.judges.size)
}

spec fn lists_the_excused(rules: Rules, date: Date, ids: [JudgeId], end: Int) -> Bool {
  (every id in ids { id < end and is_let_off(rules, date, id) })
    and (every id in 0..end {
      if is_let_off(rules, date, id) { ids.has(id) }
    })
    and (every j in 0..ids.size {
      every i in 0..j { ids[i] < ids[j] }
    })
}

spec fn are_all_on(rules: Rules, credits: [Credit], date: Date) -> Bool {
  every credit in credits {
    credit.date == date
      and credit.pool < rules.pools.size
      and credit.judge < rules.judges.size
      and credit.amount >= 0
  }
}

spec fn Owed.at(self, pool: Int, judge: Int) -> Int {
  if 0 <= judge < @by_judge.size and 0 <= pool < @by_judge[judge].size {
    @by_judge[judge][pool]
  } else {
    0
  }
}

spec fn Owed.has_settled(
  self,
  before: Owed,
  rules: Rules,
  date: Date,
  credits: [Credit],
  pool: Int,
  judge: Int,
) -> Bool {
  total = total_by(credits, date.day_number(), pool, judge)
  if is_away(rules, date, judge) {
    @at(pool, judge) == before.at(pool, judge) and total == 0
  } else {
    @at(pool, judge) == 0 and total == before.at(pool, judge) / 10_000
  }
}

spec fn Owed.has_settled_up_to(
  self,
  before: Owed,
  rules: Rules,
  date: Date,
  credits: [Credit],
  next_pool: Int,
  next_judge: Int,
) -> Bool {
  every judge in 0..rules.judges.size {
    every pool in 0..rules.pools.size {
      if judge < next_judge or (judge == next_judge and pool < next_pool) {
        @has_settled(before, rules, date, credits, pool, judge)
      } else {
        @at(pool, judge) == before.at(pool, judge)
          and total_by(credits, date.day_number(), pool, judge) == 0
      }
    }
  }
}

proof fn shares_by_seat(rules: Rules, filing: Filing, ids: [JudgeId], seat: Int) {
  require lists_the_eligible(rules, filing, ids), 0 <= seat <= ids.size
  decreases seat

  spec end = if seat < ids.size { ids[seat] } else { rules.judges.size }
  claim ids[..seat].sum(id => rules.judges[id].share) == eligible_shares(rules, filing, end)

  if seat > 0 { shares_by_seat(rules, filing, ids, seat - 1) }
}

proof fn new_day_is_paid(rules: Rules, log: CaseLog, credits: [Credit], due: [Credit], id: Int) {
  require 0 <= id < log.filings.size, are_by_date(log.filings)

  spec date = log.filings[id].date

  require id == 0 or date != log.filings[id - 1].date
  require are_what_is_earned(rules, log, credits, id), are_all_on(rules, due, date)
  require every credit in credits {
    id > 0 and credit.date.day_number() <= log.filings[id - 1].date.day_number()
  }

  require every judge in 0..rules.judges.size {
    every pool in 0..rules.pools.size {
      total_by(due, date.day_number(), pool, judge)
        == paid(rules, log, id + 1, pool, judge) - paid(rules, log, id, pool, judge)
    }
  }

  claim are_what_is_earned(rules, log, credits + due, id + 1)

  unfold are_what_is_earned(rules, log, credits, id)
  prove every judge in 0..rules.judges.size {
    every pool in 0..rules.pools.size {
      total_by(credits, date.day_number(), pool, judge) == paid(rules, log, id, pool, judge)
    }
  }
}
