// A judge on leave falls behind, and would be flooded with cases on their return. Unless the rules
// say that the leave is to be made up, they're credited with what the others took on meanwhile.
import time { Date }
import ./case_log { Case }
import ./rules { Judge, JudgeId, PoolId, Rules }

// An addition to a balance, in hundredths of a point.
pub data Credit { pool: PoolId, judge: JudgeId, amount: Int }

// One case's part of a credit is small, so it's kept to this many more places until it's paid.
const precision = 10_000

// The credits that haven't been paid yet, by judge and then by pool.
pub type Owed { by_judge: List<List<Int>> }

pub fn Owed.new(rules: Rules) -> Owed {
  Owed { by_judge: List.filled(rules.judges.size, List.filled(rules.pools.size, 0)) }
}

// Credits each excused judge with what the case would add to every eligible judge's balance, if it
// could be divided among them.
pub fn Owed.add_case(edit self, rules: Rules, case: Case, eligible: [JudgeId]) {
  if eligible.is_empty() { return }
  amount = case.weight(rules) * 100 * precision / eligible.sum(id => rules.judges[id].share)
  pool = rules.case_types[case.case_type].pool
  for id, judge in rules.judges {
    if is_excused(judge, case.date)
        and judge.hears.has(case.case_type)
        and not case.recused.has(id) {
      @by_judge[id][pool] += amount
    }
  }
}

// Pays the judges who are back by this date.
pub fn Owed.pay(edit self, rules: Rules, date: Date) -> List<Credit> {
  var credits = List<Credit>()
  for judge, edit by_pool in @by_judge {
    for pool, edit owed in by_pool {
      if owed > 0 and not rules.judges[judge].is_on_leave(date) {
        credits.push(Credit { pool, judge, amount: owed / precision })
        owed = 0
      }
    }
  }

  credits
}

fn is_excused(judge: Judge, date: Date) -> Bool {
  judge.leave.any(leave => leave.covers(date) and not leave.make_up)
}
