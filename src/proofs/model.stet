part of model

// Each case of a replay is assigned by the rules, given the ones before it.
pub proof fn replayed_case(docket: Docket, seed: u64, number: Int, id: Int) {
  require has_case(docket, id)

  spec year = replayed(docket, seed, number)
  claim judge_of(year, id) == assigned(docket, year, id, roll_of(seed, number, id))

  before = replayed_up_to(docket, seed, number, id)
  replay_grows(docket, seed, number, id + 1, docket.log.cases.size)
  later_cases_dont_matter(docket, year, before, id, roll_of(seed, number, id))
}

proof fn replay_grows(docket: Docket, seed: u64, number: Int, short: Int, long: Int) {
  require 0 <= short <= long
  decreases long
  claim every id in 0..short {
    replayed_up_to(docket, seed, number, long)[id]
      == replayed_up_to(docket, seed, number, short)[id]
  }

  if short < long { replay_grows(docket, seed, number, short, long - 1) }
}

proof fn later_cases_dont_matter(
  docket: Docket,
  a: [Position?],
  b: [Position?],
  id: Int,
  roll: u32,
) {
  require has_case(docket, id), every i in 0..id { judge_of(a, i) == judge_of(b, i) }
  claim assigned(docket, a, id, roll) == assigned(docket, b, id, roll)
}

pub proof fn tickets_grow(docket: Docket, id: Int, balances: [Int], from: Int, to: Int) {
  require from <= to
  decreases to - from
  claim tickets_before(docket, id, balances, from) <= tickets_before(docket, id, balances, to)
  claim if every judge in from..to { not docket.is_open_to(id, judge) } {
    tickets_before(docket, id, balances, from) == tickets_before(docket, id, balances, to)
  }

  if from < to { tickets_grow(docket, id, balances, from, to - 1) }
}

pub spec fn all_tickets(docket: Docket, id: Int, balances: [Int]) -> Int {
  tickets_before(docket, id, balances, docket.rules.judges.size)
}

// Only one judge can hold the winning ticket.
pub proof fn holder_is_drawn(docket: Docket, id: Int, balances: [Int], roll: u32, judge: Int) {
  spec ticket = ticket_at(all_tickets(docket, id, balances), roll)

  require has_judge(docket, judge), holds(docket, id, balances, judge, ticket)

  claim drawn(docket, id, balances, roll) == judge

  holder_is_found(docket, id, balances, ticket, judge, docket.rules.judges.size)
}

proof fn holder_is_found(
  docket: Docket,
  id: Int,
  balances: [Int],
  ticket: Int,
  judge: Int,
  end: Int,
) {
  require 0 <= judge < end, holds(docket, id, balances, judge, ticket)
  decreases end
  claim holder(docket, id, balances, ticket, end) == judge

  if judge < end - 1 {
    holder_is_found(docket, id, balances, ticket, judge, end - 1)
  }
}

proof fn ticket_has_holder(docket: Docket, id: Int, balances: [Int], ticket: Int, end: Int) {
  spec found = holder(docket, id, balances, ticket, end)

  decreases end

  claim found == -1 or holds(docket, id, balances, found, ticket)
  claim if 0 <= ticket < tickets_before(docket, id, balances, end) { found >= 0 }

  if end > 0 { ticket_has_holder(docket, id, balances, ticket, end - 1) }
}

// A draw goes to an eligible judge who holds the ticket, unless nobody is eligible.
pub proof fn draw_finds_judge(docket: Docket, id: Int, balances: [Int], roll: u32) {
  require balances.size == docket.rules.judges.size

  spec winner = drawn(docket, id, balances, roll)
  spec ticket = ticket_at(all_tickets(docket, id, balances), roll)
  claim winner == -1
    or (docket.is_open_to(id, winner) and holds(docket, id, balances, winner, ticket))
  claim every judge in 0..balances.size {
    if docket.is_open_to(id, judge) { winner >= 0 }
  }

  ticket_has_holder(docket, id, balances, ticket, balances.size)
}

// In every replay, a case goes to an eligible judge, and to nobody only if there's none. A related
// one follows its earlier case if it can.
pub proof fn case_goes_to_eligible_judge(docket: Docket, seed: u64, number: Int, id: Int) {
  require has_case(docket, id)

  spec year = replayed(docket, seed, number)
  spec earlier = earlier_judge(docket, year, id)
  claim judge_of(year, id) == -1 or docket.is_open_to(id, judge_of(year, id))
  claim every judge in 0..docket.rules.judges.size {
    if docket.is_open_to(id, judge) { judge_of(year, id) >= 0 }
  }

  claim if docket.is_open_to(id, earlier) { judge_of(year, id) == earlier }

  replayed_case(docket, seed, number, id)
  draw_finds_judge(docket, id, balances_at(docket, year, id), roll_of(seed, number, id))
}

// Credits that are in order fall due in order.
pub proof fn due_come_first(credits: [Credit], day: Int) {
  require every j in 0..credits.size {
    every i in 0..j { credits[i].date.day_number() <= credits[j].date.day_number() }
  }

  decreases credits.size
  claim every i in 0..credits.size {
    (i < credits_due(credits, day)) == (credits[i].date.day_number() <= day)
  }

  if credits.size > 0 {
    earlier = credits[..credits.size - 1]
    due_come_first(earlier, day)
  }
}

// Those that are due by one case are due by the next.
pub proof fn credits_stay_due(docket: Docket, id: Int) {
  require has_case(docket, id)
  claim if has_case(docket, id + 1) { paid_by(docket, id) <= paid_by(docket, id + 1) }
}

pub spec fn panel_of(docket: Docket, id: Int) -> [Size] {
  if has_case(docket, id) {
    docket.panels.list[docket.panels.ids[docket.log.cases[id].filing]]
  } else {
    []
  }
}

// A case's panel lists the eligible judges, in order.
pub proof fn panel_is_open(docket: Docket, id: Int) {
  spec panel = panel_of(docket, id)
  claim every judge in panel { docket.is_open_to(id, judge) }
  claim every judge in 0..docket.rules.judges.size {
    if docket.is_open_to(id, judge) { panel.has(judge) }
  }

  claim every j in 0..panel.size {
    every i in 0..j { panel[i] < panel[j] }
  }
}

// The tickets can be added up along the panel, as nobody else holds any.
pub proof fn tickets_by_seat(docket: Docket, id: Int, balances: [Int], held: [Int], seat: Int) {
  spec panel = panel_of(docket, id)

  require held.size == panel.size, 0 <= seat <= panel.size
  require every i in 0..held.size { held[i] == tickets_of(docket, id, balances, panel[i]) }
  decreases seat

  spec end = if seat < panel.size { panel[seat] } else { docket.rules.judges.size }
  claim held[..seat].sum() == tickets_before(docket, id, balances, end)

  start = if seat > 0 { panel[seat - 1] + 1 } else { 0 }
  tickets_grow(docket, id, balances, start, end)
  if seat > 0 { tickets_by_seat(docket, id, balances, held, seat - 1) }
}

// The credits in a balance are all those that are dated no later than the case.
pub proof fn balance_has_due_credits(docket: Docket, id: Int, pool: Int, judge: Int) {
  claim credited(docket.credits, paid_by(docket, id), pool, judge)
    == total_by(docket.credits, day_in(docket.log, id), pool, judge)

  (credits, day) = (docket.credits, day_in(docket.log, id))
  due_come_first(credits, day)
}

// Neither groups nor `--redrawn` ever change a draw, since nothing in the model looks at them.
pub proof fn counting_changes_no_draw(a: Docket, b: Docket, seed: u64, number: Int) {
  require a.has_same_court(b)
  claim replayed(a, seed, number) == replayed(b, seed, number)
}
