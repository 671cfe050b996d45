// One draw, and the workload balances that weigh it. Balances and leads are in hundredths of a
// point.
import ./case_log { CaseId, Position }
import ./docket { Docket }
import ./form { day_in }
import ./model { balance, charge_of, drawn, has_case, lead_of, paid_by, pool_of }
import ./rules { JudgeId, Share, Workload }

// A judge has `share * clamp(cutoff - lead, 0, plateau)` tickets.
pub data Curve { cutoff: Int, plateau: Int }

pub fn Curve.of(workload: Workload) -> Curve {
  cutoff = workload.stop_after.units + 1
  Curve { cutoff, plateau: cutoff - workload.slow_after.units }
}

// `lead` is how far the judge is ahead of the least loaded eligible judge.
pub fn tickets(workload: Workload?, share: Share, lead: Int) -> Int {
  claim result == model.tickets_for(workload, share, lead)
  claim result >= 0
  claim (result == 0) == (workload is some(limits) and lead > limits.stop_after.units)

  curve = Curve.of(workload else return share)
  share * (curve.cutoff - lead).clamp(0, curve.plateau)
}

// What a case's weight adds to a balance. It counts double for a judge on half a load.
pub fn charge(weight_units: Int, share: Share) -> Int { weight_units * 100 / share }

pub type Balances { pub readonly by_pool: List<List<Int>>, pub readonly credits_paid: Size = 0 }

// These are the year's balances after its first `end` cases, and the credits that have been paid.
pub spec fn Balances.are_after(self, docket: Docket, year: [Position?], end: Int) -> Bool {
  @by_pool.size == docket.rules.pools.size
    and (every row in @by_pool { row.size == docket.rules.judges.size })
    and (every pool in 0..@by_pool.size {
      every judge in 0..docket.rules.judges.size {
        @by_pool[pool][judge] == balance(docket, year, @credits_paid, end, pool, judge)
      }
    })
    and (if has_case(docket, end) { @credits_paid <= paid_by(docket, end) })
}

// The same, when a case is about to be assigned.
pub spec fn Balances.are_ready(self, docket: Docket, year: [Position?], id: Int) -> Bool {
  has_case(docket, id)
    and @are_after(docket, year, id)
    and @credits_paid == paid_by(docket, id)
    and @by_pool[pool_of(docket, id)] == model.balances_at(docket, year, id)
}

// Only proofs look at `year`, here and below.
pub fn Balances.opening(docket: Docket, year: ProofOnly<List<Position?>>) -> Balances {
  claim result.are_after(docket, year, 0)

  rules = docket.rules
  Balances {
    by_pool: List.filled_by(rules.pools.size, pool => {
      rules.judges.map(judge => judge.opening_balances[pool].units)
    }),
  }
}

// Pays the credits that have fallen due by this case.
pub fn Balances.start_case(
  edit self,
  docket: Docket,
  id: CaseId,
  year: ProofOnly<List<Position?>>,
) {
  proved require @are_after(docket, year, id)
  claim @are_ready(docket, year, id)

  date = docket.entry(id).filing.date
  proof model.due_come_first(docket.credits, day_in(docket.log, id))
  while docket.credits.get(@credits_paid) is some(credit) and credit.date <= date {
    invariant @are_after(docket, year, id)

    @by_pool[credit.pool][credit.judge] += credit.amount
    @credits_paid += 1
  }
}

// Adds the case to its bearer's balance, whether or not they were eligible.
pub fn Balances.end_case(
  edit self,
  docket: Docket,
  id: CaseId,
  bearer: Position?,
  year: ProofOnly<List<Position?>>,
) {
  proved require @are_ready(docket, year, id), (bearer else -1) == model.bearer_of(docket, year, id)
  claim @are_after(docket, year, id + 1)

  proof model.credits_stay_due(docket, id)
  judge = bearer else return
  (rules, entry) = (docket.rules, docket.entry(id))
  pool = rules.case_types[entry.filing.case_type].pool
  amount = charge(entry.weight(rules), rules.judges[judge].share)
  prove amount == charge_of(docket, id, judge)
  @by_pool[pool][judge] += amount
}

// Returns the balances in the case's pool.
inline fn Balances.row(self, docket: Docket, id: CaseId) -> [Int] {
  from self

  @by_pool[docket.rules.case_types[docket.entry(id).filing.case_type].pool]
}

spec fn Balances.have_row(self, docket: Docket, id: Int) -> Bool {
  has_case(docket, id)
    and pool_of(docket, id) < @by_pool.size
    and @by_pool[pool_of(docket, id)].size == docket.rules.judges.size
}

// Returns an eligible judge's lead.
pub fn Balances.lead(self, docket: Docket, id: CaseId, judge: JudgeId) -> Int {
  proved require @have_row(docket, id), docket.is_open_to(id, judge)
  claim result == lead_of(docket, id, @by_pool[pool_of(docket, id)], judge)

  row = @row(docket, id)
  row[judge] - lowest_in(row, docket, id)
}

// Returns the lowest eligible balance.
fn lowest_in(row: [Int], docket: Docket, id: CaseId) -> Int {
  proved require row.size == docket.rules.judges.size
  spec lowest = model.least_loaded(docket, id, row, row.size)
  claim lowest >= 0 and result == row[lowest]

  proof model.panel_is_open(docket, id)
  eligible = docket.entry(id).eligible
  var least = row[eligible[0]]
  for seat, judge in eligible {
    invariant every i in 0..seat { least <= row[eligible[i]] }

    least = min(least, row[judge])
  }

  least
}

// Draws one of the eligible judges.
pub fn Balances.draw(self, docket: Docket, id: CaseId, roll: u32) -> JudgeId? {
  proved require @have_row(docket, id)
  claim (result is none)
    == (every judge in 0..docket.rules.judges.size { not docket.is_open_to(id, judge) })
  claim if result is some(judge) { docket.is_open_to(id, judge) }
  claim (result else -1) == drawn(docket, id, @by_pool[pool_of(docket, id)], roll)

  (rules, eligible, row) = (docket.rules, docket.entry(id).eligible, @row(docket, id))
  proof model.panel_is_open(docket, id)
  if eligible.is_empty() { return none }
  lowest = lowest_in(row, docket, id)
  held = eligible.map(judge => {
    tickets(rules.workload, rules.judges[judge].share, row[judge] - lowest)
  })

  proof model.tickets_by_seat(docket, id, row, held, held.size)
  seat = winner(held, roll)
  proof model.tickets_by_seat(docket, id, row, held, seat)
  proof model.holder_is_drawn(docket, id, row, roll, eligible[seat])
  eligible[seat]
}

// Lays the tickets end to end, and returns whose ticket is `roll / 2^32` of the way along. So each
// chance is right to within one in 2^32.
fn winner(held: [Int], roll: u32) -> Size {
  proved require every count in held { count >= 0 }
  proved require held.sum() > 0
  spec winning = model.ticket_at(held.sum(), roll)
  claim result < held.size and held[result] > 0
  claim held[..result].sum() <= winning < held[..result].sum() + held[result]

  var ticket = Int(i128(held.sum()) * i128(roll) / (1 << 32)), seat: Size = 0
  while ticket >= held[seat] {
    ticket -= held[seat]
    seat += 1
  }

  seat
}
