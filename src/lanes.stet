// The vector version. Each lane replays the whole year, with its own dice and balances, and all of
// them are on the same case at the same time. So only the lanes' numbers differ, and never which
// judges are looked at.
//
// `Script.of` has checked that no balance or total of tickets can overflow. The sums here use the
// wrapping operators only because a guard on each would cost more than the sum.
import parallel
import ./counts { Batch, Counts, Layout }
import ./dice { Dice }
import ./docket { Docket }
import ./plain
import ./rules { JudgeId }
import ./script { Script, Seat, row }
import ./tally { Tally }

const width = 32

type Row = [u32; width]

// In place of a judge.
const nobody = u32.max_value()

// Returns none if the court's numbers are too large for the lanes.
pub fn replay(docket: Docket, seed: u64, replays: Size) -> Counts? {
  tested claim if result is some(fast) { fast.tallies() == plain.tallies(docket, seed, replays) }

  script = try Script.of(docket)
  rules = docket.rules
  layout = Layout.of(rules)
  due = Tally.of(
    docket,
    List<JudgeId?>.filled_by(docket.size(), id => docket.entry(id).eligible.first()),
  ).totals()
  batches = parallel.filled_by(replays.ceil_div(width), batch => {
    first = batch * width
    var counts = List.filled(row(rules, rules.case_types.size + 1, 0), [u32(0); width])
    replay_batch(script, rules.judges.size, DiceRows.new(seed, first), edit counts)
    var cells = List<Row>()
    for id, group in layout.groups {
      for judge in group.judges { cells.push(counts[row(rules, id, judge)]) }
    }

    check_totals(layout, cells, due)
    Batch.pack(cells, min(width, replays - first))
  })

  Counts.new(layout, batches)
}

// The lanes aren't proved, so each replay is checked for a case that was lost or given twice.
fn check_totals(layout: Layout, cells: [Row], due: [Int]) {
  for id, group in layout.groups {
    rows = cells[group.first_cell..][..group.judges.size]
    for k in 0..width {
      if rows.sum(counts => counts[k]) != due[id] { panic("a replay's counts don't add up") }
    }
  }
}

type DiceRows { a: Row, b: Row, c: Row, d: Row }

fn DiceRows.new(seed: u64, first: Size) -> DiceRows {
  zeros = [u32(0); width]
  var rows = DiceRows { a: zeros, b: zeros, c: zeros, d: zeros }
  for k in 0..width { rows.put(k, Dice.for_replay(seed, first + k)) }
  rows
}

inline fn DiceRows.put(edit self, k: Size, dice: Dice) {
  (@a[k], @b[k], @c[k], @d[k]) = (dice.a, dice.b, dice.c, dice.d)
}

inline fn DiceRows.roll(edit self) -> Row {
  var rolls = [u32(0); width]
  for k in 0..width {
    var dice = Dice { a: @a[k], b: @b[k], c: @c[k], d: @d[k] }
    rolls[k] = dice.roll()
    @put(k, dice)
  }

  rolls
}

simd fn replay_batch(script: Script, judge_count: Size, seeded: DiceRows, edit counts: [Row]) {
  var dice = seeded
  var balances = script.opening_balances.map(balance => [balance; width])
  var slots = List.filled(script.slot_count, [nobody; width])
  var tickets = List.filled(judge_count, [u32(0); width])
  for step in script.steps {
    for credit in script.credits[step.credits.start..step.credits.end] {
      edit balance = balances[credit.balance_row]
      for k in 0..width { balance[k] = balance[k] +% credit.amount }
    }

    rolls = dice.roll()
    seats = script.seats[step.seats.start..step.seats.end]
    edit own_counts = counts[step.first_count_row..]
    var chosen = [nobody; width]
    match step.source {
      :lot => {}
      :slot(slot) => follow(seats, slots[slot], edit balances, edit own_counts, edit chosen)
      :judge(judge) => follow(seats, [judge; width], edit balances, edit own_counts, edit chosen)
    }

    if step.source is :lot or has_nobody(chosen) {
      totals = deal_tickets(script, seats, balances, edit tickets)
      draw(seats, tickets, totals, rolls, edit balances, edit own_counts, edit chosen)
    }

    if step.slot is some(slot) { slots[slot] = chosen }
  }
}

inline fn has_nobody(chosen: Row) -> Bool {
  var highest: u32 = 0
  for k in 0..width { highest = max(highest, chosen[k]) }
  highest == nobody
}

// Gives the case to the earlier one's judge, in the lanes where that judge is eligible.
inline fn follow(
  seats: [Seat],
  earlier: Row,
  edit balances: [Row],
  edit counts: [Row],
  edit chosen: Row,
) {
  for seat in seats {
    var balance = balances[seat.balance_row], count = counts[seat.judge]
    for k in 0..width {
      wins = earlier[k] == seat.judge
      balance[k] = if wins { balance[k] +% seat.charge } else { balance[k] }
      count[k] = if wins { count[k] +% 1 } else { count[k] }
      chosen[k] = if wins { seat.judge } else { chosen[k] }
    }

    balances[seat.balance_row] = balance
    counts[seat.judge] = count
  }
}

// Works out each seat's tickets, and returns their total.
inline fn deal_tickets(script: Script, seats: [Seat], balances: [Row], edit tickets: [Row]) -> Row {
  var ceiling = [u32.max_value(); width]
  for seat in seats {
    balance = balances[seat.balance_row]
    for k in 0..width { ceiling[k] = min(ceiling[k], balance[k]) }
  }

  (cutoff, plateau) = (script.cutoff, script.plateau)
  for k in 0..width { ceiling[k] = ceiling[k] +% cutoff }

  var totals = [u32(0); width]
  for i, seat in seats {
    balance = balances[seat.balance_row]
    edit held = tickets[i]
    for k in 0..width {
      count = min(ceiling[k] -% min(balance[k], ceiling[k]), plateau) *% seat.share
      held[k] = count
      totals[k] = totals[k] +% count
    }
  }

  totals
}

// Draws a judge in the lanes that don't have one yet.
inline fn draw(
  seats: [Seat],
  tickets: [Row],
  totals: Row,
  rolls: Row,
  edit balances: [Row],
  edit counts: [Row],
  edit chosen: Row,
) {
  // The ticket is counted down, seat by seat. Past the winner it wraps around, and since the total
  // is under 2^31, it stays too large to win again. A lane that has its judge starts out that way.
  var ticket = [u32(0); width]
  for k in 0..width {
    drawn = u32((u64(rolls[k]) * u64(totals[k])) >> 32)
    ticket[k] = if chosen[k] == nobody { drawn } else { u32.max_value() }
  }

  for i, seat in seats {
    held = tickets[i]
    var balance = balances[seat.balance_row], count = counts[seat.judge]
    for k in 0..width {
      wins = ticket[k] < held[k]
      ticket[k] = ticket[k] -% held[k]
      balance[k] = if wins { balance[k] +% seat.charge } else { balance[k] }
      count[k] = if wins { count[k] +% 1 } else { count[k] }
      chosen[k] = if wins { seat.judge } else { chosen[k] }
    }

    balances[seat.balance_row] = balance
    counts[seat.judge] = count
  }
}
