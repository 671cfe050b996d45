// Replays in lanes of 32 bits, which suit any script.
//
// It's proved that no balance or total of tickets can overflow. The sums here use the wrapping
// operators only because a guard on each would cost more than the sum.
part proofs/wide

import ./counts { cells_before }
import ./dice { DiceRows, roll_of }
import ./model { paid_by, panel_of, pool_of }
import ./rules { JudgeId }
import ./script { Script, paid_before, start_of }
import ./tally
import ./years { Years, is_misassigned_at, kind_at }

pub const width = 32

type Row = [u32; width]

// In place of a judge.
const nobody = u32.max_value()

// Returns each cell's counts, for the replays that start at `first`.
pub fn replay(script: Script, seed: u64, first: Size) -> List<Row> {
  proved require script.is_faithful()
  claim Years { docket: script.docket, seed, first }.are_counted(script, result)

  years: ProofOnly<Years> = proof_only(Years { docket: script.docket, seed, first })
  proof years.start(script)
  buckets = script.layout.buckets
  var counts = List.filled(buckets.size, List.filled(script.shares.size, [u32(0); width]))
  replay_year(script, DiceRows.new(seed, first), edit counts, years)

  var cells = List<Row>()
  for id, bucket in buckets {
    invariant cells.size == cells_before(script.layout, id)
    invariant every done in 0..id { years.bucket_is_counted(script, cells, done) }

    for seat, judge in bucket.judges {
      invariant cells.size == bucket.first_cell + seat
      invariant every i in 0..seat { cells[bucket.first_cell + i] == counts[id][bucket.judges[i]] }

      cells.push(counts[id][judge])
    }
  }

  cells
}

simd fn replay_year(
  script: Script,
  seeded: DiceRows<width>,
  edit counts: [List<Row>],
  years: ProofOnly<Years>,
) {
  proved require years.are_of(script), seeded.are_after(years.seed, years.first, 0)
  proved require has_counts(counts, years, 0)
  claim has_counts(counts, years, years.docket.log.cases.size)

  proof years.start(script)
  var dice = copy seeded, next_use = 0
  var pools = script.opening_balances.map(pool => pool.map(balance => [balance; width]))
  var slots = List.filled(script.slot_count, [nobody; width])
  for judge in 0..script.shares.size { slots[judge] = [u32(judge); width] }
  var tickets = List.filled(script.shares.size, [u32(0); width])
  no_charges = List.filled(script.shares.size, u32(0))
  for at, day in script.days {
    spec start = start_of(script.days, at)

    invariant has_balances(pools, years, paid_before(years.docket, start), start)
    invariant has_counts(counts, years, start) and dice.are_after(years.seed, years.first, start)
    invariant has_slots(slots, next_use, script, years, start)

    proof years.start_day(script, at)
    spec paid = paid_before(years.docket, day.first_step)
    for i, credit in day.credits {
      invariant has_balances(pools, years, paid + i, day.first_step)

      spec before = pools
      add_to_all(edit pools[credit.pool][credit.judge], credit.amount)
      proof credit_is_paid(before, pools, script, years, at, i)
    }

    for step in day.first_step..day.end_step {
      invariant has_balances(pools, years, paid + day.credits.size, step)
      invariant has_counts(counts, years, step) and dice.are_after(years.seed, years.first, step)
      invariant has_slots(slots, next_use, script, years, step)

      proof years.look_up(script, step)
      spec (old_pools, old_counts) = (pools, counts)
      role = script.roles[step]
      filing = script.filings[script.filing_ids[step]]
      kind = script.kinds[filing.kind_for(role)]
      charges = if role.is_misassigned { no_charges[..] } else { kind.charges[..] }
      seats = Seats { judges: script.panels[filing.panel], charges }
      edit balances = pools[kind.pool][..]
      spec old_balances = balances
      at_step: ProofOnly<Int> = proof_only(step)

      rolls = dice.roll()

      // Each lane has its own replay's roll for this case.
      prove every k in 0..width { rolls[k] == years.roll(k, step) } by {
        unfold roll_of(years.seed, years.first + k, step)
      }

      proof years.outcome(step)
      proof model.panel_is_open(years.docket, step)
      var chosen = [nobody; width]
      if role.is_related {
        proof years.read_slot(script, step)
        follow(
          seats,
          slots[script.slot_uses[next_use]],
          edit balances,
          edit counts[script.layout.bucket_for(:set_aside)],
          edit chosen,
        )
        next_use += 1
      }

      // The lanes that have to follow are done, and the draw sees to the rest.
      bound = chosen
      spec bound_counts = counts
      prove are_bound(chosen, years, step)
      prove are_charged(old_balances, balances, seats.charges, chosen)
      if not role.is_related or has_nobody(chosen) {
        totals = deal_tickets(
          script,
          seats.judges,
          balances,
          edit tickets,
          proof_only(chosen),
          years,
          at_step,
        )
        draw(
          seats,
          tickets,
          totals,
          rolls,
          edit balances,
          edit counts[script.bucket_of(filing, role)],
          edit chosen,
          years,
          at_step,
        )
      }

      prove are_assigned(chosen, years, step)
      proof case_is_charged(old_pools, pools, charges, chosen, script, years, step)
      proof case_is_counted(old_counts, bound_counts, counts, bound, chosen, years, step)
      count_in_groups(edit counts, bound, chosen, script, step, years)
      spec old_slots = slots
      if role.is_followed {
        edit slot = slots[script.slot_uses[next_use]]
        for k in 0..width { slot[k] = chosen[k] }
        next_use += 1
      }

      proof slot_is_written(old_slots, slots, next_use, chosen, script, years, step)
      if role.is_misassigned { charge_bearer(edit pools, script, step, years) }
    }
  }
}

// A group only counts a case in the lanes that drew it.
inline fn count_in_groups(
  edit counts: [List<Row>],
  bound: Row,
  chosen: Row,
  script: Script,
  step: Size,
  years: ProofOnly<Years>,
) {
  proved require years.are_of(script), model.has_case(years.docket, step)
  proved require are_bound(bound, years, step), are_assigned(chosen, years, step)
  proved require has_counts_within(counts, years, step, 0)
  claim has_counts(counts, years, step + 1)

  for by, ids in script.group_ids {
    invariant has_counts_within(counts, years, step, by)

    proof years.count_in_group(script, step, by)
    group = ids[step] else continue
    bucket = script.layout.bucket_for(:group(group))
    var winners = [nobody; width]
    for k in 0..width {
      winners[k] = if bound[k] == nobody { chosen[k] } else { nobody }
    }

    count_winners(script.layout.buckets[bucket].judges, winners, edit counts[bucket])
  }
}

inline fn count_winners(judges: [JudgeId], chosen: Row, edit counts: [Row]) {
  proved require are_in_order(judges), counts.size < 1 << 32
  proved require every k in 0..width { chosen[k] == nobody or judges.has(chosen[k]) }
  claim are_counted(old counts, counts, chosen)

  for seat, judge in judges {
    invariant counts.size == old counts.size and every other in 0..counts.size {
      every k in 0..width {
        wins = chosen[k] == other and judges[..seat].has(other)
        counts[other][k] == if wins { (old counts)[other][k] +% 1 } else { (old counts)[other][k] }
      }
    }

    id = u32.wrap(judge)
    var count = counts[judge]
    for k in 0..width {
      count[k] = if chosen[k] == id { count[k] +% 1 } else { count[k] }
    }

    counts[judge] = count
  }
}

// Adds a misassigned step's workload to the log's judge.
simd fn charge_bearer(
  edit pools: [List<Row>],
  script: Script,
  step: Size,
  years: ProofOnly<Years>,
) {
  spec paid = paid_by(years.docket, step)
  proved require years.are_of(script), model.has_case(years.docket, step)
  proved require is_misassigned_at(script, step), has_balances(pools, years, paid, step)
  claim has_balances(pools, years, paid, step + 1)

  proof years.look_up(script, step)
  proof years.charge(script, step)
  proof years.balances_fit(script, paid, step + 1)
  bearer = script.bearers.get(step) else return
  kind = script.kinds[script.filings[script.filing_ids[step]].kind_for(script.roles[step])]
  add_to_all(edit pools[kind.pool][bearer], kind.charges[bearer])
}

// The eligible judges, and what the case would add to each judge's balance.
data Seats { judges: [JudgeId], charges: [u32] }

inline fn add_to_all(edit balance: Row, amount: u32) {
  claim every k in 0..width { balance[k] == (old balance)[k] +% amount }

  for k in 0..width { balance[k] = balance[k] +% amount }
}

inline fn has_nobody(chosen: Row) -> Bool {
  claim result == any k in 0..width { chosen[k] == nobody }

  var highest: u32 = 0
  for k in 0..width { highest = max(highest, chosen[k]) }
  highest == nobody
}

// Gives the case to the earlier one's judge, in the lanes where that judge is eligible.
inline fn follow(
  seats: Seats,
  earlier: Row,
  edit balances: [Row],
  edit counts: [Row],
  edit chosen: Row,
) {
  proved require are_in_order(seats.judges), every k in 0..width { chosen[k] == nobody }
  proved require balances.size < 1 << 32, counts.size < 1 << 32
  claim every k in 0..width {
    chosen[k] == if seats.judges.has(earlier[k]) { earlier[k] } else { nobody }
  }

  claim are_charged(old balances, balances, seats.charges, chosen)
  claim are_counted(old counts, counts, chosen)

  for judge in seats.judges {
    (id, charge) = (u32.wrap(judge), seats.charges[judge])
    var balance = balances[judge], count = counts[judge]
    for k in 0..width {
      wins = earlier[k] == id
      balance[k] = if wins { balance[k] +% charge } else { balance[k] }
      count[k] = if wins { count[k] +% 1 } else { count[k] }
      chosen[k] = if wins { id } else { chosen[k] }
    }

    balances[judge] = balance
    counts[judge] = count
  }
}

// Works out each seat's tickets, and returns their total.
inline fn deal_tickets(
  script: Script,
  judges: [JudgeId],
  balances: [Row],
  edit tickets: [Row],
  chosen: ProofOnly<Row>,
  years: ProofOnly<Years>,
  step: ProofOnly<Int>,
) -> Row {
  proved require years.are_of(script), model.has_case(years.docket, step)
  proved require judges == panel_of(years.docket, step),
    balances.size == years.docket.rules.judges.size
  proved require every k in 0..width {
    chosen[k] != nobody
      or every judge in 0..balances.size { balances[judge][k] == years.standing(k, step, judge) }
  }

  claim are_dealt(tickets, result, chosen, years, step)

  proof model.panel_is_open(years.docket, step)
  var ceiling = [u32.max_value(); width]
  for i, judge in judges {
    invariant every k in 0..width {
      (every seat in 0..i { ceiling[k] <= balances[judges[seat]][k] })
        and (if i == 0 {
          ceiling[k] == u32.max_value()
        } else {
          any seat in 0..i { ceiling[k] == balances[judges[seat]][k] }
        })
    }

    balance = balances[judge]
    for k in 0..width { ceiling[k] = min(ceiling[k], balance[k]) }
  }

  (cutoff, plateau) = (script.cutoff, script.plateau)
  spec lowest = ceiling
  for k in 0..width { ceiling[k] = ceiling[k] +% cutoff }

  prove every k in 0..width {
    every judge in judges {
      if chosen[k] == nobody {
        held_at(script, ceiling[k], balances[judge][k], judge) == years.tickets(k, step, judge)
      }
    }
  } by {
    lane_deals_tickets(script, years, k, step, balances, lowest[k], judge)
  }

  var totals = [u32(0); width]
  for i, judge in judges {
    invariant i <= tickets.size
    invariant every k in 0..width {
      totals[k] == dealt(tickets, k, i) <= most_dealt(script, judges, i)
    }

    proof few_are_dealt(script, years, step, i + 1)
    prove most_dealt(script, judges, i) + most_held(script, judge) < 1 << 31
    share = script.shares[judge]
    balance = balances[judge]
    prove every k in 0..width {
      min(ceiling[k] -% min(balance[k], ceiling[k]), plateau) *% share
        == held_at(script, ceiling[k], balance[k], judge)
    }

    edit held = tickets[i]
    for k in 0..width {
      count = min(ceiling[k] -% min(balance[k], ceiling[k]), plateau) *% share
      held[k] = count
      totals[k] = totals[k] +% count
    }

    prove every k in 0..width {
      tickets[i][k] == held_at(script, ceiling[k], balance[k], judge) <= most_held(script, judge)
    }
  }

  proof few_are_dealt(script, years, step, judges.size)
  totals
}

// Draws a judge in the lanes that don't have one yet.
inline fn draw(
  seats: Seats,
  tickets: [Row],
  totals: Row,
  rolls: Row,
  edit balances: [Row],
  edit counts: [Row],
  edit chosen: Row,
  years: ProofOnly<Years>,
  step: ProofOnly<Int>,
) {
  proved require model.has_case(years.docket, step), seats.judges == panel_of(years.docket, step)
  proved require are_dealt(tickets, totals, chosen, years, step)
  proved require every k in 0..width { rolls[k] == years.roll(k, step) }
  proved require balances.size < 1 << 32, counts.size < 1 << 32
  claim every k in 0..width {
    if (old chosen)[k] == nobody {
      stands_for(chosen[k], years.drawn(k, step))
    } else {
      chosen[k] == (old chosen)[k]
    }
  }

  claim are_charged(old balances, balances, seats.charges, newly(old chosen, chosen))
  claim are_counted(old counts, counts, newly(old chosen, chosen))

  proof model.panel_is_open(years.docket, step)
  proof years.outcome(step)

  // The ticket is counted down, seat by seat. Past the winner it wraps around, and since the total
  // is under 2^31, it stays too large to win again. A lane that has its judge starts out that way.
  var ticket = [u32(0); width]
  for k in 0..width {
    drawn = u32((u64(rolls[k]) * u64(totals[k])) >> 32)
    ticket[k] = if chosen[k] == nobody { drawn } else { u32.max_value() }
  }

  prove every k in 0..width {
    is_counted_down(ticket[k], tickets, chosen[k], years, k, step, 0)
  } by {
    unfold model.ticket_at(years.all_tickets(k, step), years.roll(k, step))
    lane_is_dealt(tickets, totals, chosen, years, k, step, seats.judges.size)
  }

  for i, judge in seats.judges {
    invariant every k in 0..width {
      is_counted_down(ticket[k], tickets, (old chosen)[k], years, k, step, i)
    }

    invariant every k in 0..width {
      has_won =
        (old chosen)[k] == nobody and seats.judges[..i].any(other => other == years.drawn(k, step))
      chosen[k] == if has_won { years.drawn(k, step) } else { Int((old chosen)[k]) }
    }

    invariant are_charged(old balances, balances, seats.charges, newly(old chosen, chosen))
    invariant are_counted(old counts, counts, newly(old chosen, chosen))

    prove every k in 0..width {
      i < tickets.size
        and (ticket[k] < tickets[i][k])
          == ((old chosen)[k] == nobody and years.drawn(k, step) == judge)
        and is_counted_down(
          ticket[k] -% tickets[i][k],
          tickets,
          (old chosen)[k],
          years,
          k,
          step,
          i + 1,
        )
    } by {
      seat_wins(ticket[k], tickets, totals, old chosen, years, k, step, i)
    }

    (id, charge) = (u32.wrap(judge), seats.charges[judge])
    held = tickets[i]
    var balance = balances[judge], count = counts[judge]
    for k in 0..width {
      wins = ticket[k] < held[k]
      ticket[k] = ticket[k] -% held[k]
      balance[k] = if wins { balance[k] +% charge } else { balance[k] }
      count[k] = if wins { count[k] +% 1 } else { count[k] }
      chosen[k] = if wins { id } else { chosen[k] }
    }

    balances[judge] = balance
    counts[judge] = count
  }
}
