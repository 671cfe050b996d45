// README.md's "How a case is assigned", in words that claims can use. None of it is compiled. Every
// version of the replay, and the search for breaches, is held to this.
//
// A *year* says who got each of the docket's cases, in the log or in one replay. Balances and leads
// are in hundredths of a point.
part proofs/model

import ./anchoring { is_anchored }
import ./case_log { Position }
import ./dice { roll_of }
import ./docket { Docket }
import ./form { day_in }
import ./leave { Credit, total_by }
import ./misassignment { is_misassigned }
import ./rules { Workload }

pub spec fn has_case(docket: Docket, id: Int) -> Bool { 0 <= id < docket.log.cases.size }

pub spec fn has_judge(docket: Docket, judge: Int) -> Bool { 0 <= judge < docket.rules.judges.size }

pub spec fn type_of(docket: Docket, id: Int) -> Int {
  claim if has_case(docket, id) { 0 <= result < docket.rules.case_types.size }

  if has_case(docket, id) { docket.log.filings[docket.log.cases[id].filing].case_type } else { 0 }
}

pub spec fn pool_of(docket: Docket, id: Int) -> Int {
  claim if has_case(docket, id) { 0 <= result < docket.rules.pools.size }

  if has_case(docket, id) { docket.rules.case_types[type_of(docket, id)].pool } else { 0 }
}

// Who got a case in a year, or -1 for nobody.
pub spec fn judge_of(year: [Position?], id: Int) -> Int {
  claim result >= -1

  if 0 <= id < year.size and year[id] is some(judge) { judge } else { -1 }
}

// A case's *bearer* is the judge whose balance it adds to, or -1 for nobody. The court's later
// draws went by where a misassigned case really went, so every year's do.
pub spec fn bearer_of(docket: Docket, year: [Position?], id: Int) -> Int {
  judge_of(if is_misassigned(docket.rules, docket.log, id) { logged(docket) } else { year }, id)
}

// What a case adds to its bearer's balance.
pub spec fn charge_of(docket: Docket, id: Int, judge: Int) -> Int {
  opaque

  claim result >= 0

  if not (has_case(docket, id) and has_judge(docket, judge)) { return 0 }
  if docket.log.cases[id].follows is not none and not docket.rules.related_cases_add_workload {
    return 0
  }

  docket.rules.case_types[type_of(docket, id)].weight.units * 100 / docket.rules.judges[judge].share
}

// What the first `end` cases add to one balance.
pub spec fn charged(docket: Docket, year: [Position?], end: Int, pool: Int, judge: Int) -> Int {
  claim result >= 0

  if end <= 0 { return 0 }
  id = end - 1
  is_theirs = bearer_of(docket, year, id) == judge and pool_of(docket, id) == pool
  charged(docket, year, id, pool, judge) + if is_theirs { charge_of(docket, id, judge) } else { 0 }
}

// What the first `end` credits for leave add to one balance.
pub spec fn credited(credits: [Credit], end: Int, pool: Int, judge: Int) -> Int {
  if end <= 0 or end > credits.size { return 0 }
  credit = credits[end - 1]
  is_theirs = credit.judge == judge and credit.pool == pool
  credited(credits, end - 1, pool, judge) + if is_theirs { credit.amount } else { 0 }
}

// How many credits are paid before the cases of this day.
pub spec fn credits_due(credits: [Credit], day: Int) -> Int {
  opaque

  claim 0 <= result <= credits.size

  credits.count(credit => credit.date.day_number() <= day)
}

pub spec fn opening_balance(docket: Docket, pool: Int, judge: Int) -> Int {
  claim result >= 0

  if not (has_judge(docket, judge) and 0 <= pool < docket.rules.pools.size) { return 0 }
  docket.rules.judges[judge].opening_balances[pool].units
}

// One balance, once `paid` credits and `end` cases have been added to it.
pub spec fn balance(
  docket: Docket,
  year: [Position?],
  paid: Int,
  end: Int,
  pool: Int,
  judge: Int,
) -> Int {
  opening_balance(docket, pool, judge)
    + credited(docket.credits, paid, pool, judge)
    + charged(docket, year, end, pool, judge)
}

// Each judge's balance in a case's pool, just before it's assigned.
pub spec fn balances_at(docket: Docket, year: [Position?], id: Int) -> [Int] {
  opaque

  claim result.size == docket.rules.judges.size
  claim every judge in 0..result.size {
    result[judge] == balance(docket, year, paid_by(docket, id), id, pool_of(docket, id), judge)
  }

  range_list(0, docket.rules.judges.size).map(judge => {
    balance(docket, year, paid_by(docket, id), id, pool_of(docket, id), judge)
  })
}

pub spec fn paid_by(docket: Docket, id: Int) -> Int {
  credits_due(docket.credits, day_in(docket.log, id))
}

// Of the first `end` judges, an eligible one with the lowest balance, or -1 if none is eligible.
pub spec fn least_loaded(docket: Docket, id: Int, balances: [Int], end: Int) -> Int {
  require 0 <= end <= balances.size
  claim result == -1 or (0 <= result < end and docket.is_open_to(id, result))
  claim every judge in 0..end {
    if docket.is_open_to(id, judge) { result >= 0 and balances[result] <= balances[judge] }
  }

  if end == 0 { return -1 }
  (best, last) = (least_loaded(docket, id, balances, end - 1), end - 1)
  is_lower = best == -1 or balances[last] < balances[best]
  if docket.is_open_to(id, last) and is_lower { last } else { best }
}

// An eligible judge's balance, less the lowest eligible balance.
pub spec fn lead_of(docket: Docket, id: Int, balances: [Int], judge: Int) -> Int {
  lowest = least_loaded(docket, id, balances, balances.size)
  if 0 <= judge < balances.size and lowest >= 0 { balances[judge] - balances[lowest] } else { 0 }
}

pub spec fn tickets_for(workload: Workload?, share: Int, lead: Int) -> Int {
  limits = workload else return share
  if lead > limits.stop_after.units { return 0 }
  share * (limits.stop_after.units + 1 - max(lead, limits.slow_after.units))
}

pub spec fn tickets_of(docket: Docket, id: Int, balances: [Int], judge: Int) -> Int {
  opaque

  claim result >= 0
  claim docket.is_open_to(id, judge) or result == 0

  if not docket.is_open_to(id, judge) { return 0 }
  lead = lead_of(docket, id, balances, judge)
  tickets_for(docket.rules.workload, docket.rules.judges[judge].share, lead)
}

// The tickets are laid end to end, in the order of the judges. This is where a judge's begin.
pub spec fn tickets_before(docket: Docket, id: Int, balances: [Int], judge: Int) -> Int {
  claim result >= 0

  if judge <= 0 { return 0 }
  tickets_before(docket, id, balances, judge - 1) + tickets_of(docket, id, balances, judge - 1)
}

// The ticket that's `roll / 2^32` of the way along.
pub spec fn ticket_at(total: Int, roll: u32) -> Int {
  opaque

  claim if total > 0 { 0 <= result < total }

  total * roll / (1 << 32)
}

// Who holds the winning ticket, or -1 if there are no tickets.
pub spec fn drawn(docket: Docket, id: Int, balances: [Int], roll: u32) -> Int {
  opaque

  claim -1 <= result < docket.rules.judges.size

  everyone = docket.rules.judges.size
  ticket = ticket_at(tickets_before(docket, id, balances, everyone), roll)
  holder(docket, id, balances, ticket, everyone)
}

spec fn holder(docket: Docket, id: Int, balances: [Int], ticket: Int, end: Int) -> Int {
  claim -1 <= result < max(end, 0)

  if end <= 0 { return -1 }
  if holds(docket, id, balances, end - 1, ticket) { return end - 1 }
  holder(docket, id, balances, ticket, end - 1)
}

pub spec fn holds(docket: Docket, id: Int, balances: [Int], judge: Int, ticket: Int) -> Bool {
  tickets_before(docket, id, balances, judge) <= ticket
    and ticket < tickets_before(docket, id, balances, judge + 1)
}

// The judge of the case that this one follows, or -1 if there's none. For an anchored case, that's
// the log's in every year.
pub spec fn earlier_judge(docket: Docket, year: [Position?], id: Int) -> Int {
  if not has_case(docket, id) { return -1 }
  match docket.log.cases[id].follows {
    none => -1
    some(:in_log(earlier)) => judge_of(
      if is_anchored(docket.rules, docket.log, id) { logged(docket) } else { year },
      earlier,
    )
    some(:before_log(judge)) => judge
  }
}

// The case follows one whose judge in this year isn't eligible for it.
pub spec fn is_redrawn(docket: Docket, year: [Position?], id: Int) -> Bool {
  earlier = earlier_judge(docket, year, id)
  earlier >= 0 and not docket.is_open_to(id, earlier)
}

// Who gets a case, given the year so far, or -1 for nobody.
pub spec fn assigned(docket: Docket, year: [Position?], id: Int, roll: u32) -> Int {
  opaque

  claim -1 <= result < docket.rules.judges.size

  earlier = earlier_judge(docket, year, id)
  if docket.is_open_to(id, earlier) { return earlier }
  drawn(docket, id, balances_at(docket, year, id), roll)
}

// The year that the log gives.
pub spec fn logged(docket: Docket) -> [Position?] {
  opaque

  claim result.size == docket.log.cases.size
  claim every id in 0..result.size { result[id] == docket.log.cases[id].judge }

  docket.log.cases.map(case => case.judge)
}

// The year that the replay with this number gives.
pub spec fn replayed(docket: Docket, seed: u64, number: Int) -> [Position?] {
  opaque

  claim result.size == docket.log.cases.size

  replayed_up_to(docket, seed, number, docket.log.cases.size)
}

spec fn replayed_up_to(docket: Docket, seed: u64, number: Int, end: Int) -> [Position?] {
  claim result.size == max(end, 0)

  if end <= 0 { return [] }
  year = replayed_up_to(docket, seed, number, end - 1)
  year + [Position.of(assigned(docket, year, end - 1, roll_of(seed, number, end - 1)))]
}
