// One draw in 128 lanes of 16 bits. It picks the same judges as `Balances.draw`.
//
// Dividing every share by their common factor changes no draw, and makes one judge's tickets fit in
// 16 bits. All of them together may not, so the judges are dealt in *hands* that do, and the total
// and the winning ticket each have two 16-bit halves. The wrapping sums are those that carry from
// one half to the other, or that the size of a hand keeps from overflowing.
import ./counter { width }
import ./judge_set { JudgeSet, pop_first, pop_last }
import ./narrow_dice { Halves }
import ./pool { Row }

pub type Deck { shares: [u16; 64], plateau: u16, hand_size: Int }

// Returns none if one judge could hold too many tickets.
pub fn Deck.of(shares: [u32], plateau: u32) -> Deck? {
  require 0 < shares.size <= 64

  var factor: u32 = 0, reduced = [u16(0); 64], most = 1
  for share in shares { factor = factor.gcd(share) }
  for judge, share in shares {
    reduced[judge] = u16(share / factor)
    most = max(most, Int(reduced[judge]) * plateau)
  }

  if most > u16.max_value() { return none }
  Deck { shares: reduced, plateau: u16(plateau), hand_size: u16.max_value() / most }
}

// Returns each lane's winner. A judge holds no ticket if their offset is at the ceiling or above
// it. `ends` is room for where each judge's tickets end, within their hand.
pub inline fn Deck.draw(
  self,
  contenders: JudgeSet,
  offsets: [Row],
  ceiling: Row,
  roll: Halves,
  edit ends: [Row; 64],
) -> Row {
  if contenders.count_ones() <= 2 * @hand_size {
    @draw_from_two(contenders, offsets, ceiling, roll, edit ends)
  } else {
    @draw_from_many(contenders, offsets, ceiling, roll, edit ends)
  }
}

// With two hands at most, the total's high half is 0 or 1, which saves most of the carrying.
inline fn Deck.draw_from_two(
  self,
  contenders: JudgeSet,
  offsets: [Row],
  ceiling: Row,
  roll: Halves,
  edit ends: [Row; 64],
) -> Row {
  var rest = contenders
  first_total = @deal(edit rest, offsets, ceiling, edit ends)
  second_hand = rest
  second_total = @deal(edit rest, offsets, ceiling, edit ends)

  var in_first = [u16(0); width], in_second = [u16(0); width]
  for k in 0..width {
    total = first_total[k] +% second_total[k]
    has_carry = total < first_total[k]
    (fraction, whole) = times_roll(total, roll.high[k], roll.low[k])
    sum = if has_carry { fraction +% roll.low[k] } else { fraction }
    ticket = if sum < fraction { whole +% 1 } else { whole }
    extra = if has_carry { roll.high[k] } else { 0 }
    in_first[k] = ticket.saturating_add(extra)
    in_second[k] = ticket +% extra -% first_total[k]
  }

  rest = contenders
  var winners = [u16(pop_last(edit rest)); width]
  pick(rest & second_hand, in_second, ends, edit winners)
  pick(rest & ~second_hand, in_first, ends, edit winners)
  winners
}

inline fn Deck.draw_from_many(
  self,
  contenders: JudgeSet,
  offsets: [Row],
  ceiling: Row,
  roll: Halves,
  edit ends: [Row; 64],
) -> Row {
  var high = [u16(0); width], low = [u16(0); width], rest = contenders, leads: JudgeSet = 0
  while rest != 0 {
    leads |= rest & (0 -% rest)
    add(edit high, edit low, @deal(edit rest, offsets, ceiling, edit ends))
  }

  // The total becomes the winning ticket less the total.
  for k in 0..width {
    (fraction, whole) = times_roll(low[k], roll.high[k], roll.low[k])
    (upper_fraction, upper_whole) = (high[k] *% roll.low[k], high_product(high[k], roll.low[k]))
    small = if fraction +% upper_fraction < fraction { upper_whole +% 1 } else { upper_whole }
    product = high[k] *% roll.high[k]
    partial = product +% whole
    ticket = partial +% small
    var top = high_product(high[k], roll.high[k]) -% high[k]
    top = if partial < product { top +% 1 } else { top }
    top = if ticket < partial { top +% 1 } else { top }
    high[k] = if ticket < low[k] { top -% 1 } else { top }
    low[k] = ticket -% low[k]
  }

  var winners = [u16(0); width], ticket = [u16(0); width]
  rest = contenders
  while rest != 0 {
    hand = rest & (u64.max_value() <<% pop_last(edit leads))
    rest ^= hand
    add(edit high, edit low, ends[judge_set.last(hand)])
    for k in 0..width {
      ticket[k] = if high[k] == 0 { low[k] } else { u16.max_value() }
    }

    pick(hand, ticket, ends, edit winners)
  }

  winners
}

// Takes a hand from the start of `rest`, notes where each judge's tickets end, and returns their
// total.
inline fn Deck.deal(
  self,
  edit rest: JudgeSet,
  offsets: [Row],
  ceiling: Row,
  edit ends: [Row; 64],
) -> Row {
  var total = [u16(0); width], count = @hand_size
  plateau = @plateau
  while rest != 0 and count > 0 {
    judge = pop_first(edit rest)
    share = @shares[judge]
    offset = offsets[judge]
    for k in 0..width {
      total[k] = total[k] +% min(ceiling[k].saturating_sub(offset[k]), plateau) *% share
      ends[judge][k] = total[k]
    }

    count -= 1
  }

  total
}

// Finds the first judge in the hand whose tickets end after `ticket`, if there's one. The hands are
// searched from last to first, so it doesn't matter what `ticket` is if an earlier hand has the
// winner.
inline fn pick(hand: JudgeSet, ticket: Row, ends: [Row; 64], edit winners: Row) {
  var rest = hand
  while rest != 0 {
    judge = pop_last(edit rest)
    id = u16(judge)
    for k in 0..width {
      winners[k] = if ticket[k] < ends[judge][k] { id } else { winners[k] }
    }
  }
}

inline fn add(edit high: Row, edit low: Row, amount: Row) {
  for k in 0..width {
    low[k] = low[k] +% amount[k]
    high[k] = if low[k] < amount[k] { high[k] +% 1 } else { high[k] }
  }
}

// Returns the middle and the top 16 bits of `count * roll`.
inline fn times_roll(count: u16, roll_high: u16, roll_low: u16) -> (u16, u16) {
  partial = count *% roll_high
  middle = partial +% high_product(count, roll_low)
  top = high_product(count, roll_high)
  (middle, if middle < partial { top +% 1 } else { top })
}

inline fn high_product(a: u16, b: u16) -> u16 { u16((u32(a) * u32(b)) >> 16) }
