// One draw, and the workload balances that weigh it. Balances and leads are in hundredths of a
// point.
import time { Date }
import ./docket { Entry }
import ./leave { Credit }
import ./rules { JudgeId, Rules, Share, Workload }

// A judge has `share * clamp(cutoff - lead, 0, plateau)` tickets.
pub data Curve { cutoff: Int, plateau: Int }

pub fn Curve.of(workload: Workload) -> Curve {
  cutoff = workload.stop_after.units + 1
  Curve { cutoff, plateau: cutoff - workload.slow_after.units }
}

// `lead` is how far the judge is ahead of the least loaded eligible judge.
pub fn tickets(workload: Workload?, share: Share, lead: Int) -> Int {
  claim result >= 0
  claim (result == 0) == (workload is some(limits) and lead > limits.stop_after.units)

  curve = Curve.of(workload else return share)
  share * (curve.cutoff - lead).clamp(0, curve.plateau)
}

// What a case's weight adds to a balance. It counts double for a judge on half a load.
pub fn charge(weight_units: Int, share: Share) -> Int { weight_units * 100 / share }

pub type Balances { by_pool: List<List<Int>>, credits_paid: Size = 0 }

pub fn Balances.opening(rules: Rules) -> Balances {
  Balances {
    by_pool: List.filled_by(rules.pools.size, pool => {
      rules.judges.map(judge => judge.opening_balances[pool].units)
    }),
  }
}

pub fn Balances.add_case(edit self, rules: Rules, entry: Entry, judge: JudgeId) {
  pool = rules.case_types[entry.filing.case_type].pool
  @by_pool[pool][judge] += charge(entry.weight(rules), rules.judges[judge].share)
}

// Pays those of the docket's credits that have fallen due.
pub fn Balances.pay_credits(edit self, credits: [Credit], date: Date) {
  while credits.get(@credits_paid) is some(credit) and credit.date <= date {
    @by_pool[credit.pool][credit.judge] += credit.amount
    @credits_paid += 1
  }
}

// Returns an eligible judge's lead.
pub fn Balances.lead(self, rules: Rules, entry: Entry, judge: JudgeId) -> Int {
  pool = @by_pool[rules.case_types[entry.filing.case_type].pool]
  var lowest = pool[judge]
  for other in entry.eligible { lowest = min(lowest, pool[other]) }
  pool[judge] - lowest
}

// Returns each eligible judge's lead.
fn Balances.leads(self, rules: Rules, entry: Entry) -> List<Int> {
  claim result.size == entry.eligible.size
  claim result.is_empty() or result.has(0)

  pool = @by_pool[rules.case_types[entry.filing.case_type].pool]
  balances = entry.eligible.map(judge => pool[judge])
  lowest = balances.min() else return []
  balances.map(balance => balance - lowest)
}

// Draws one of the eligible judges.
pub fn Balances.draw(self, rules: Rules, entry: Entry, roll: u32) -> JudgeId? {
  claim (result is none) == entry.eligible.is_empty()
  claim if result is some(judge) { entry.eligible.has(judge) }

  if entry.eligible.is_empty() { return none }
  leads = @leads(rules, entry)
  held = List.filled_by(leads.size, seat => {
    tickets(rules.workload, rules.judges[entry.eligible[seat]].share, leads[seat])
  })

  entry.eligible[winner(held, roll)]
}

// Lays the tickets end to end, and returns whose ticket is `roll / 2^32` of the way along. So each
// chance is right to within one in 2^32.
fn winner(held: [Int], roll: u32) -> Size {
  proved require every count in held { count >= 0 }
  proved require any count in held { count > 0 }
  claim result < held.size and held[result] > 0

  var ticket = Int(i128(held.sum()) * i128(roll) / (1 << 32)), seat: Size = 0
  while ticket >= held[seat] {
    ticket -= held[seat]
    seat += 1
  }

  seat
}
