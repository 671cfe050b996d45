// Replays in lanes of 32 bits, which suit any script.
//
// `Script.of` has checked that no balance or total of tickets can overflow. The sums here use the
// wrapping operators only because a guard on each would cost more than the sum.
import ./dice { DiceRows }
import ./rules { JudgeId }
import ./script { Script }

pub const width = 32

type Row = [u32; width]

// In place of a judge.
const nobody = u32.max_value()

// Returns each cell's counts, for the replays that start at `first`.
pub fn replay(script: Script, seed: u64, first: Size) -> List<Row> {
  groups = script.layout.groups
  var counts = List.filled(groups.size, List.filled(script.shares.size, [u32(0); width]))
  replay_year(script, DiceRows.new(seed, first), edit counts)

  var cells = List<Row>()
  for id, group in groups {
    for judge in group.judges { cells.push(counts[id][judge]) }
  }

  cells
}

simd fn replay_year(script: Script, seeded: DiceRows<width>, edit counts: [List<Row>]) {
  var dice = copy seeded, next_use = 0
  var pools = script.opening_balances.map(pool => pool.map(balance => [balance; width]))
  var slots = List.filled_by(script.slot_count, judge => [u32(judge); width])
  var tickets = List.filled(script.shares.size, [u32(0); width])
  for day in script.days {
    for credit in day.credits {
      edit balance = pools[credit.pool][credit.judge]
      for k in 0..width { balance[k] = balance[k] +% credit.amount }
    }

    for step in day.first_step..day.end_step {
      role = script.roles[step]
      filing = script.filings[script.filing_ids[step]]
      kind = script.kinds[filing.kind_for(role)]
      seats = Seats { judges: script.panels[filing.panel], charges: kind.charges }
      edit balances = pools[kind.pool][..]
      edit own_counts = counts[script.group_of(filing, role)][..]

      rolls = dice.roll()
      var chosen = [nobody; width]
      if role.origin is :related {
        follow(
          seats,
          slots[script.slot_uses[next_use]],
          edit balances,
          edit own_counts,
          edit chosen,
        )
        next_use += 1
      }

      if role.origin is not :related or has_nobody(chosen) {
        totals = deal_tickets(script, seats.judges, balances, edit tickets)
        draw(seats, tickets, totals, rolls, edit balances, edit own_counts, edit chosen)
      }

      if role.is_followed {
        edit slot = slots[script.slot_uses[next_use]]
        for k in 0..width { slot[k] = chosen[k] }
        next_use += 1
      }
    }
  }
}

// The eligible judges, and what the case would add to each judge's balance.
data Seats { judges: [JudgeId], charges: [u32] }

inline fn has_nobody(chosen: Row) -> Bool {
  var highest: u32 = 0
  for k in 0..width { highest = max(highest, chosen[k]) }
  highest == nobody
}

// Gives the case to the earlier one's judge, in the lanes where that judge is eligible.
inline fn follow(
  seats: Seats,
  earlier: Row,
  edit balances: [Row],
  edit counts: [Row],
  edit chosen: Row,
) {
  for judge in seats.judges {
    (id, charge) = (u32.wrap(judge), seats.charges[judge])
    var balance = balances[judge], count = counts[judge]
    for k in 0..width {
      wins = earlier[k] == id
      balance[k] = if wins { balance[k] +% charge } else { balance[k] }
      count[k] = if wins { count[k] +% 1 } else { count[k] }
      chosen[k] = if wins { id } else { chosen[k] }
    }

    balances[judge] = balance
    counts[judge] = count
  }
}

// Works out each seat's tickets, and returns their total.
inline fn deal_tickets(
  script: Script,
  judges: [JudgeId],
  balances: [Row],
  edit tickets: [Row],
) -> Row {
  var ceiling = [u32.max_value(); width]
  for judge in judges {
    balance = balances[judge]
    for k in 0..width { ceiling[k] = min(ceiling[k], balance[k]) }
  }

  (cutoff, plateau) = (script.cutoff, script.plateau)
  for k in 0..width { ceiling[k] = ceiling[k] +% cutoff }

  var totals = [u32(0); width]
  for i, judge in judges {
    share = script.shares[judge]
    balance = balances[judge]
    edit held = tickets[i]
    for k in 0..width {
      count = min(ceiling[k] -% min(balance[k], ceiling[k]), plateau) *% share
      held[k] = count
      totals[k] = totals[k] +% count
    }
  }

  totals
}

// Draws a judge in the lanes that don't have one yet.
inline fn draw(
  seats: Seats,
  tickets: [Row],
  totals: Row,
  rolls: Row,
  edit balances: [Row],
  edit counts: [Row],
  edit chosen: Row,
) {
  // The ticket is counted down, seat by seat. Past the winner it wraps around, and since the total
  // is under 2^31, it stays too large to win again. A lane that has its judge starts out that way.
  var ticket = [u32(0); width]
  for k in 0..width {
    drawn = u32((u64(rolls[k]) * u64(totals[k])) >> 32)
    ticket[k] = if chosen[k] == nobody { drawn } else { u32.max_value() }
  }

  for i, judge in seats.judges {
    (id, charge) = (u32.wrap(judge), seats.charges[judge])
    held = tickets[i]
    var balance = balances[judge], count = counts[judge]
    for k in 0..width {
      wins = ticket[k] < held[k]
      ticket[k] = ticket[k] -% held[k]
      balance[k] = if wins { balance[k] +% charge } else { balance[k] }
      count[k] = if wins { count[k] +% 1 } else { count[k] }
      chosen[k] = if wins { id } else { chosen[k] }
    }

    balances[judge] = balance
    counts[judge] = count
  }
}
