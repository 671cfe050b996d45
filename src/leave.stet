// A judge on leave falls behind, and would be flooded with cases on their return. Unless the rules
// say that the leave is to be made up, they're credited with what the others took on meanwhile.
import time { Date }
import ./case_log { Filing }
import ./rules { Judge, JudgeId, PoolId, Rules }

// An addition to a balance, in hundredths of a point. It's paid before the cases of its date.
pub data Credit { date: Date, pool: PoolId, judge: JudgeId, amount: Int }

// One case's part of a credit is small, so it's kept to this many more places until it's paid.
const precision = 10_000

// The credits that haven't been paid yet, by judge and then by pool, and who is earning them today.
pub type Owed { by_judge: List<List<Int>>, excused: List<JudgeId> = [] }

pub fn Owed.new(rules: Rules) -> Owed {
  Owed { by_judge: List.filled(rules.judges.size, List.filled(rules.pools.size, 0)) }
}

// Credits each excused judge with what `count` of today's cases would add to every eligible judge's
// balance, if each could be divided among them.
pub fn Owed.add_cases(edit self, rules: Rules, filing: Filing, eligible: [JudgeId], count: Int) {
  if eligible.is_empty() { return }
  case_type = rules.case_types[filing.case_type]
  amount = case_type.weight.units * 100 * precision / eligible.sum(id => rules.judges[id].share)
  for id in @excused {
    if rules.judges[id].hears.has(filing.case_type) and not filing.recused.has(id) {
      @by_judge[id][case_type.pool] += count * amount
    }
  }
}

// Pays the judges who are back by this date.
pub fn Owed.start_day(edit self, rules: Rules, date: Date) -> List<Credit> {
  claim every credit in result {
    credit.date == date
      and credit.pool < rules.pools.size
      and credit.judge < rules.judges.size
      and credit.amount >= 0
  }

  var credits = List<Credit>()
  @excused.clear()
  for judge in 0..rules.judges.size {
    if is_excused(rules.judges[judge], date) { @excused.push(judge) }
    for pool in 0..rules.pools.size {
      edit owed = @by_judge[judge][pool]
      if owed > 0 and not rules.judges[judge].is_on_leave(date) {
        credits.push(Credit { date, pool, judge, amount: owed / precision })
        owed = 0
      }
    }
  }

  credits
}

fn is_excused(judge: Judge, date: Date) -> Bool {
  judge.leave.any(leave => leave.covers(date) and not leave.make_up)
}
