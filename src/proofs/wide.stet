part of wide

spec fn stands_for(lane: u32, judge: Int) -> Bool {
  lane == if judge == -1 { Int(nobody) } else { judge }
}

spec fn are_in_order(judges: [JudgeId]) -> Bool {
  (every judge in judges { judge < nobody }) and every j in 0..judges.size {
    every i in 0..j { judges[i] < judges[j] }
  }
}

spec fn has_shape(rows: [[Row]], size: Int, years: Years) -> Bool {
  rows.size == size and every row in rows { row.size == years.docket.rules.judges.size }
}

spec fn has_balances(pools: [[Row]], years: Years, paid: Int, end: Int) -> Bool {
  has_shape(pools, years.docket.rules.pools.size, years) and every pool in 0..pools.size {
    every judge in 0..years.docket.rules.judges.size {
      every k in 0..width {
        pools[pool][judge][k] == years.balance(k, paid, end, pool, judge)
      }
    }
  }
}

spec fn has_counts(counts: [[Row]], years: Years, end: Int) -> Bool {
  has_shape(counts, tally.bucket_count(years.docket), years) and every bucket in 0..counts.size {
    every judge in 0..years.docket.rules.judges.size {
      every k in 0..width {
        counts[bucket][judge][k] == years.count(k, end, bucket, judge)
      }
    }
  }
}

spec fn has_counts_within(counts: [[Row]], years: Years, step: Int, by: Int) -> Bool {
  has_shape(counts, tally.bucket_count(years.docket), years) and every bucket in 0..counts.size {
    every judge in 0..years.docket.rules.judges.size {
      every k in 0..width {
        counts[bucket][judge][k] == years.count_within(k, step, by, bucket, judge)
      }
    }
  }
}

spec fn has_slots(slots: [Row], next_use: Int, script: Script, years: Years, step: Int) -> Bool {
  0 <= step < script.slots_by_step.size
    and next_use == script.slots_by_step[step].first_use
    and every slot in 0..slots.size {
      every k in 0..width {
        stands_for(slots[slot][k], years.in_slot(script.slots_by_step, k, step, slot))
      }
    }
}

// Each lane has the judge that the case has to go to, or nobody.
spec fn are_bound(chosen: Row, years: Years, step: Int) -> Bool {
  every k in 0..width { stands_for(chosen[k], years.bound(k, step)) }
}

spec fn are_assigned(chosen: Row, years: Years, step: Int) -> Bool {
  every k in 0..width { stands_for(chosen[k], years.judge(k, step)) }
}

// The judges of the lanes that had none before.
spec fn newly(before: [u32], after: [u32]) -> [u32] {
  require before.size == width, after.size == width
  claim result.size == width
  claim every k in 0..width {
    result[k] == if before[k] == nobody { after[k] } else { nobody }
  }

  range_list(0, width).map(k => if before[k] == nobody { after[k] } else { nobody })
}

spec fn are_charged(before: [Row], after: [Row], charges: [u32], chosen: [u32]) -> Bool {
  after.size == before.size and chosen.size == width and every judge in 0..after.size {
    every k in 0..width {
      after[judge][k]
        == if chosen[k] == judge {
          before[judge][k] +% (charges.get(judge) else 0)
        } else {
          before[judge][k]
        }
    }
  }
}

spec fn are_counted(before: [Row], after: [Row], chosen: [u32]) -> Bool {
  after.size == before.size and chosen.size == width and every judge in 0..after.size {
    every k in 0..width {
      after[judge][k] == if chosen[k] == judge { before[judge][k] +% 1 } else { before[judge][k] }
    }
  }
}

spec fn differ_only_at(before: [[Row]], after: [[Row]], at: Int) -> Bool {
  0 <= at < before.size
    and after.size == before.size
    and every i in 0..after.size { i == at or after[i] == before[i] }
}

proof fn credit_is_paid(
  before: [[Row]],
  after: [[Row]],
  script: Script,
  years: Years,
  at: Int,
  i: Int,
) {
  require years.are_of(script), 0 <= at < script.days.size, 0 <= i < script.days[at].credits.size

  spec (step, credit) = (script.days[at].first_step, script.days[at].credits[i])
  spec paid = paid_before(years.docket, step) + i

  require has_balances(before, years, paid, step), differ_only_at(before, after, credit.pool)
  require after[credit.pool].size == before[credit.pool].size
  require every judge in 0..after[credit.pool].size {
    every k in 0..width {
      after[credit.pool][judge][k]
        == before[credit.pool][judge][k] +% if judge == credit.judge { credit.amount } else { 0 }
    }
  }

  claim has_balances(after, years, paid + 1, step)

  years.pay(script, at, i)
  years.balances_fit(script, paid + 1, step)
}

// A misassigned case leaves the balances as they were, until its bearer is charged.
proof fn case_is_charged(
  before: [[Row]],
  after: [[Row]],
  charges: [u32],
  chosen: Row,
  script: Script,
  years: Years,
  step: Int,
) {
  require years.are_of(script),
    model.has_case(years.docket, step),
    are_assigned(chosen, years, step)

  spec (paid, pool) = (paid_by(years.docket, step), pool_of(years.docket, step))

  require has_balances(before, years, paid, step), differ_only_at(before, after, pool)
  require 0 <= kind_at(script, step) < script.kinds.size
  require are_charged(before[pool], after[pool], charges, chosen)
  require if is_misassigned_at(script, step) {
    every charge in charges { charge == 0 }
  } else {
    charges == script.kinds[kind_at(script, step)].charges
  }

  claim has_balances(
    after,
    years,
    paid,
    if is_misassigned_at(script, step) { step } else { step + 1 },
  )

  years.charge(script, step)
  years.balances_fit(script, paid, step + 1)
}

// `between` has had the lanes that follow, and `after` those that draw too.
proof fn case_is_counted(
  before: [[Row]],
  between: [[Row]],
  after: [[Row]],
  bound: Row,
  chosen: Row,
  years: Years,
  step: Int,
) {
  require model.has_case(years.docket, step)
  require are_bound(bound, years, step), are_assigned(chosen, years, step)

  spec (set_aside, bucket) =
    (tally.set_aside_bucket(years.docket), tally.bucket_of(years.docket, step))

  require has_counts(before, years, step), differ_only_at(before, between, set_aside)
  require are_counted(before[set_aside], between[set_aside], bound)
  require differ_only_at(between, after, bucket)
  require are_counted(between[bucket], after[bucket], newly(bound, chosen))

  claim has_counts_within(after, years, step, 0)

  years.count_case(step)
}

proof fn slot_is_written(
  before: [Row],
  after: [Row],
  next_use: Int,
  chosen: Row,
  script: Script,
  years: Years,
  step: Int,
) {
  spec steps = script.slots_by_step

  require 0 <= step, step + 1 < steps.size, are_assigned(chosen, years, step)
  require has_slots(before, steps[step].first_use, script, years, step),
    next_use == steps[step + 1].first_use
  require after.size == before.size
  require every slot in 0..after.size {
    every k in 0..width {
      after[slot][k] == if slot == steps[step].written { chosen[k] } else { before[slot][k] }
    }
  }

  claim has_slots(after, next_use, script, years, step + 1)
}

// A judge's tickets, with no wrapping.
spec fn held_at(script: Script, ceiling: u32, balance: u32, judge: Int) -> Int {
  opaque

  claim 0 <= result <= most_held(script, judge)

  min(max(ceiling - balance, 0), script.plateau) * (script.shares.get(judge) else 0)
}

spec fn most_held(script: Script, judge: Int) -> Int {
  opaque

  claim result >= 0

  (script.shares.get(judge) else 0) * script.plateau
}

proof fn lane_deals_tickets(
  script: Script,
  years: Years,
  k: Int,
  step: Int,
  balances: [Row],
  lowest: u32,
  judge: Int,
) {
  spec panel = panel_of(years.docket, step)

  require years.are_of(script), 0 <= k < width, years.docket.is_open_to(step, judge)
  require balances.size == years.docket.rules.judges.size

  spec is_drawn = every other in 0..balances.size {
    balances[other][k] == years.standing(k, step, other)
  }

  require every other in panel { other < balances.size and lowest <= balances[other][k] }
  require any other in panel { lowest == balances[other][k] }

  claim if is_drawn {
    held_at(script, lowest +% script.cutoff, balances[judge][k], judge)
      == years.tickets(k, step, judge)
  }

  model.panel_is_open(years.docket, step)
  years.deal_one(script, k, step, judge)
  least = years.least_loaded(k, step)
  years.balance_fits(
    script,
    k,
    paid_by(years.docket, step),
    step,
    pool_of(years.docket, step),
    least,
  )
}

// One lane's tickets for the first `seats`.
spec fn dealt(tickets: [Row], k: Int, seats: Int) -> Int {
  claim result >= 0

  if not (0 < seats <= tickets.size and 0 <= k < width) { return 0 }
  dealt(tickets, k, seats - 1) + tickets[seats - 1][k]
}

proof fn dealt_grows(tickets: [Row], k: Int, few: Int, many: Int) {
  require few <= many <= tickets.size
  decreases many - few
  claim dealt(tickets, k, few) <= dealt(tickets, k, many)

  if few < many { dealt_grows(tickets, k, few, many - 1) }
}

spec fn most_dealt(script: Script, judges: [JudgeId], seats: Int) -> Int {
  claim result >= 0

  if not (0 < seats <= judges.size) { return 0 }
  most_dealt(script, judges, seats - 1) + most_held(script, judges[seats - 1])
}

proof fn few_are_dealt(script: Script, years: Years, step: Int, seats: Int) {
  spec panel = panel_of(years.docket, step)

  require years.are_of(script), 0 <= seats <= panel.size

  claim most_dealt(script, panel, seats) < 1 << 31

  most_dealt_is_within(script, years, step, seats, years.docket.rules.judges.size)
}

proof fn most_dealt_is_within(script: Script, years: Years, step: Int, seats: Int, end: Int) {
  spec (panel, judges) = (panel_of(years.docket, step), years.docket.rules.judges)

  require years.are_of(script), 0 <= seats <= panel.size, 0 <= end <= judges.size
  decreases end

  claim if seats == 0 or panel[seats - 1] < end {
    most_dealt(script, panel, seats) <= judges[..end].sum(judge => judge.share) * script.plateau
  }

  if end > 0 {
    most_dealt_is_within(script, years, step, seats, end - 1)
    most_dealt_is_within(script, years, step, max(seats - 1, 0), end - 1)
  }
}

// The lanes that have no judge have the model's tickets. The others have few enough not to win.
spec fn are_dealt(tickets: [Row], totals: Row, chosen: Row, years: Years, step: Int) -> Bool {
  panel = panel_of(years.docket, step)
  panel.size <= tickets.size
    and (every k in 0..width { totals[k] == dealt(tickets, k, panel.size) < 1 << 31 })
    and every seat in 0..panel.size {
      every k in 0..width {
        chosen[k] != nobody or tickets[seat][k] == years.tickets(k, step, panel[seat])
      }
    }
}

proof fn lane_is_dealt(
  tickets: [Row],
  totals: Row,
  chosen: Row,
  years: Years,
  k: Int,
  step: Int,
  seat: Int,
) {
  spec panel = panel_of(years.docket, step)

  require are_dealt(tickets, totals, chosen, years, step), 0 <= k < width, 0 <= seat <= panel.size
  decreases seat

  claim chosen[k] != nobody or dealt(tickets, k, seat) == years.seat_start(k, step, seat)
  claim years.seat_start(k, step, panel.size) == years.all_tickets(k, step)

  years.ends_of_panel(k, step)
  if seat > 0 {
    lane_is_dealt(tickets, totals, chosen, years, k, step, seat - 1)
    years.next_seat(k, step, seat - 1)
  }
}

spec fn is_counted_down(
  ticket: u32,
  tickets: [Row],
  bound: u32,
  years: Years,
  k: Int,
  step: Int,
  seat: Int,
) -> Bool {
  left =
    (if bound == nobody { years.ticket(k, step) } else { Int(nobody) }) - dealt(tickets, k, seat)
  ticket == if left < 0 { left + (1 << 32) } else { left }
}

proof fn seat_wins(
  ticket: u32,
  tickets: [Row],
  totals: Row,
  bound: Row,
  years: Years,
  k: Int,
  step: Int,
  seat: Int,
) {
  spec panel = panel_of(years.docket, step)

  require are_dealt(tickets, totals, bound, years, step), 0 <= k < width, 0 <= seat < panel.size
  require is_counted_down(ticket, tickets, bound[k], years, k, step, seat)

  claim (ticket < tickets[seat][k]) == (bound[k] == nobody and years.drawn(k, step) == panel[seat])
  claim is_counted_down(ticket -% tickets[seat][k], tickets, bound[k], years, k, step, seat + 1)

  lane_is_dealt(tickets, totals, bound, years, k, step, seat)
  years.next_seat(k, step, seat)
  dealt_grows(tickets, k, seat + 1, panel.size)
}
