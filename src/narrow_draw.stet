// One draw in 128 lanes of 16 bits. It picks the same judges as `Balances.draw`.
//
// Dividing every share by their common factor changes no draw, and makes one judge's tickets fit in
// 16 bits. All of them together may not, so the judges are dealt in *hands* that do, and the total
// and the winning ticket each have two 16-bit halves. The wrapping sums are those that carry from
// one half to the other, or that the size of a hand keeps from overflowing.
part proofs/narrow_draw

import ./counter { width }
import ./judge_set { JudgeSet, pop_first, pop_last, size_of, start_of }
import ./narrow_dice { Halves }
import ./pool { Row, offset_of }

// `most` is the most tickets that one judge can hold, and `factor` is what the shares were divided
// by.
pub type Deck {
  pub readonly shares: [u16; 64],
  pub readonly plateau: u16,
  hand_size: Int,
  most: ProofOnly<Int>,
  pub readonly factor: ProofOnly<Int>,
}
  claim @hand_size >= 1 and @most >= 1 and @hand_size * @most <= u16.max_value()
  claim every share in @shares { share * @plateau <= @most }

// Returns none if one judge could hold too many tickets.
pub fn Deck.of(shares: [u32], plateau: u32) -> Deck? {
  require 0 < shares.size <= 64
  claim if result is some(deck) {
    deck.plateau == plateau
      and deck.factor > 0
      and every judge, share in shares { share == deck.factor * deck.shares[judge] }
  }

  var factor: u32 = 0, reduced = [u16(0); 64], most = 1
  for at, share in shares {
    invariant every i in 0..at { divides(factor, shares[i]) }

    factor = factor.gcd(share)
  }

  for judge, share in shares {
    invariant most >= 1 and every part in reduced { part * plateau <= most }
    invariant every i in 0..judge { factor > 0 and shares[i] == factor * reduced[i] }

    reduced[judge] = u16(share / factor)
    most = max(most, Int(reduced[judge]) * plateau)
  }

  if most > u16.max_value() { return none }
  Deck {
    shares: reduced,
    plateau: u16(plateau),
    hand_size: u16.max_value() / most,
    most: proof_only(most),
    factor: proof_only(factor),
  }
}

// Returns each lane's winner. A judge holds no ticket if their offset is at the ceiling or above
// it. `ends` is room for where each judge's tickets end, within their hand. Only proofs look at
// `holders`, which says who holds each lane's winning ticket.
pub inline fn Deck.draw(
  self,
  contenders: JudgeSet,
  offsets: [Row],
  ceiling: Row,
  roll: Halves,
  edit ends: [Row; 64],
  holders: ProofOnly<List<Int>>,
) -> Row {
  proved require Draw { deck: self, contenders, offsets, ceiling, roll, holders }.is_won()
  claim every k in 0..width { result[k] == holders[k] }

  draw: ProofOnly<Draw> =
    proof_only(Draw { deck: self, contenders, offsets, ceiling, roll, holders })
  if contenders.count_ones() <= 2 * @hand_size {
    @draw_from_two(contenders, offsets, ceiling, roll, edit ends, draw)
  } else {
    @draw_from_many(contenders, offsets, ceiling, roll, edit ends, draw)
  }
}

// With two hands at most, the total's high half is 0 or 1, which saves most of the carrying.
inline fn Deck.draw_from_two(
  self,
  contenders: JudgeSet,
  offsets: [Row],
  ceiling: Row,
  roll: Halves,
  edit ends: [Row; 64],
  draw: ProofOnly<Draw>,
) -> Row {
  proved require draw.is_from(self, offsets, ceiling),
    draw.contenders == contenders,
    draw.roll == roll
  proved require draw.is_won(), contenders.count_ones() <= 2 * @hand_size
  claim every k in 0..width { result[k] == draw.holders[k] }

  proof draw.start()
  var rest = contenders
  first_total = @deal(edit rest, offsets, ceiling, edit ends, draw)
  second_hand = rest
  second_total = @deal(edit rest, offsets, ceiling, edit ends, draw)
  proof judge_set.size_is_count(contenders)
  proof two_hands_are_enough(contenders, start_of(rest))
  prove rest == 0

  spec middle = start_of(second_hand)

  var in_first = [u16(0); width], in_second = [u16(0); width]
  for k in 0..width {
    invariant every lane in 0..k {
      in_first[lane] == min(draw.ticket(lane), u16.max_value())
        and in_second[lane] == (draw.ticket(lane) - draw.before(lane, middle)).floor_mod(1 << 16)
    }

    (in_first[k], in_second[k]) =
      ticket_in_two(first_total[k], second_total[k], roll.high[k], roll.low[k])
  }

  rest = contenders
  last = pop_last(edit rest)
  var winners = [u16(last); width]
  prove every judge in 0..64 {
    has_bit(rest & second_hand, judge) == (has_bit(contenders, judge) and middle <= judge < last)
      and has_bit(rest & ~second_hand, judge)
        == (has_bit(contenders, judge) and judge < min(middle, last))
  }

  pick(rest & second_hand, in_second, ends, edit winners)
  prove every k in 0..width { draw.holders[k] < middle or winners[k] == draw.holders[k] } by {
    draw.picks_holder(k, rest & second_hand, middle, 64, in_second, ends, u16(last), winners[k])
  }

  prove every k in 0..width { last >= middle or winners[k] == last } by {
    none_are_skipped(rest & second_hand, in_second, ends, k, 0, 64, last)
  }

  spec from_second = winners
  pick(rest & ~second_hand, in_first, ends, edit winners)
  prove every k in 0..width { winners[k] == draw.holders[k] } by {
    draw.picks_holder(k, rest & ~second_hand, 0, middle, in_first, ends, from_second[k], winners[k])
  }

  winners
}

// Returns the winning ticket, as each of the two hands would count it.
inline fn ticket_in_two(first: u16, second: u16, roll_high: u16, roll_low: u16) -> (u16, u16) {
  spec winning = scaled(Int(first) + second, whole(roll_high, roll_low))
  claim result.0 == min(winning, u16.max_value())
  claim result.1 == (winning - first).floor_mod(1 << 16)

  total = first +% second
  has_carry = total < first
  (fraction, units) = times_roll(total, roll_high, roll_low)
  sum = if has_carry { fraction +% roll_low } else { fraction }
  ticket = if sum < fraction { units +% 1 } else { units }
  extra = if has_carry { roll_high } else { 0 }
  prove units < u16.max_value()
  prove scaled(Int(first) + second, whole(roll_high, roll_low)) == ticket + extra

  (ticket.saturating_add(extra), ticket +% extra -% first)
}

inline fn Deck.draw_from_many(
  self,
  contenders: JudgeSet,
  offsets: [Row],
  ceiling: Row,
  roll: Halves,
  edit ends: [Row; 64],
  draw: ProofOnly<Draw>,
) -> Row {
  proved require draw.is_from(self, offsets, ceiling),
    draw.contenders == contenders,
    draw.roll == roll
  proved require draw.is_won()
  claim every k in 0..width { result[k] == draw.holders[k] }

  proof draw.start()
  var high = [u16(0); width], low = [u16(0); width], rest = contenders, leads: JudgeSet = 0
  spec var starts = range_list(0, 64)  // where each judge's hand starts
  while rest != 0 {
    invariant draw.is_rest(rest) and draw.has_hands(ends, leads, starts, start_of(rest))
    invariant every k in 0..width { whole(high[k], low[k]) == draw.before(k, start_of(rest)) }

    spec (start, old_ends, old_leads) = (start_of(rest), ends, leads)
    proof lowest_bit(rest)
    leads |= rest & (0 -% rest)
    total = @deal(edit rest, offsets, ceiling, edit ends, draw)

    add(edit high, edit low, total)
    spec starts = with_hand(starts, start)
  }

  // The total becomes the winning ticket less the total.
  for k in 0..width {
    (high[k], low[k]) = ticket_less_total(high[k], low[k], roll.high[k], roll.low[k])
  }

  var winners = [u16(0); width], ticket = [u16(0); width]
  rest = contenders
  spec all_leads = leads
  spec var end = 64
  while rest != 0 {
    invariant is_before(rest, contenders, end) and is_before(leads, all_leads, end)
    invariant every k in 0..width { whole(high[k], low[k]) == draw.left(k, end) }
    invariant every k in 0..width { draw.holders[k] < end or winners[k] == draw.holders[k] }

    start = pop_last(edit leads)
    hand = rest & (u64.max_value() <<% start)

    rest ^= hand
    last = judge_set.last(hand)
    proof draw.is_a_hand(ends, all_leads, starts, hand, start, last, end)
    add(edit high, edit low, ends[last])
    prove every k in 0..width { whole(high[k], low[k]) == draw.left(k, start) }
    for k in 0..width {
      ticket[k] = if high[k] == 0 { low[k] } else { u16.max_value() }
    }

    spec from_later = winners
    pick(hand, ticket, ends, edit winners)
    prove every k in 0..width { draw.holders[k] < start or winners[k] == draw.holders[k] } by {
      draw.has_few_tickets(k, 64)
      draw.picks_holder(k, hand, start, end, ticket, ends, from_later[k], winners[k])
    }

    spec end = start
  }

  winners
}

// Takes the halves of a total of tickets, and returns those of the winning ticket less that total.
inline fn ticket_less_total(high: u16, low: u16, roll_high: u16, roll_low: u16) -> (u16, u16) {
  spec total = whole(high, low)
  spec winning = scaled(total, whole(roll_high, roll_low))
  claim whole(result.0, result.1) == (winning - total).floor_mod(1 << 32)

  (fraction, units) = times_roll(low, roll_high, roll_low)
  (upper_fraction, upper_units) = (high *% roll_low, high_product(high, roll_low))
  small = if fraction +% upper_fraction < fraction { upper_units +% 1 } else { upper_units }
  product = high *% roll_high
  prove scaled(whole(high, low), whole(roll_high, roll_low)) == high * roll_high + units + small
  partial = product +% units
  ticket = partial +% small
  var top = high_product(high, roll_high) -% high
  top = if partial < product { top +% 1 } else { top }
  top = if ticket < partial { top +% 1 } else { top }
  (if ticket < low { top -% 1 } else { top }, ticket -% low)
}

// Takes a hand from the start of `rest`, notes where each judge's tickets end, and returns their
// total.
inline fn Deck.deal(
  self,
  edit rest: JudgeSet,
  offsets: [Row],
  ceiling: Row,
  edit ends: [Row; 64],
  draw: ProofOnly<Draw>,
) -> Row {
  proved require draw.is_from(self, offsets, ceiling), draw.is_rest(rest)
  spec start = start_of(old rest)
  claim draw.is_rest(rest) and (old rest == 0 or start < start_of(rest)) and start <= start_of(rest)
  claim rest == 0
    or size_of(draw.contenders, start_of(rest)) == size_of(draw.contenders, start) + @hand_size
  claim every k in 0..width {
    result[k] == draw.before(k, start_of(rest)) - draw.before(k, start)
  }

  claim draw.has_ends(ends, start, start_of(rest))
  claim every judge in 0..start { ends[judge] == (old ends)[judge] }

  var total = [u16(0); width], count = @hand_size
  plateau = @plateau
  while rest != 0 and count > 0 {
    invariant draw.is_rest(rest)
      and start_of(old rest) <= start_of(rest)
      and 0 <= count <= @hand_size
    invariant count == @hand_size or start_of(old rest) < start_of(rest)
    invariant size_of(draw.contenders, start_of(rest))
      == size_of(draw.contenders, start_of(old rest)) + @hand_size - count
    invariant every k in 0..width {
      total[k]
        == draw.before(k, start_of(rest)) - draw.before(k, start_of(old rest))
        <= (@hand_size - count) * @most
    }

    // Each end is counted from the start of the hand.
    invariant draw.has_ends(ends, start_of(old rest), start_of(rest))

    // The earlier hands' ends are left alone.
    invariant every judge in 0..start_of(old rest) { ends[judge] == (old ends)[judge] }

    judge = pop_first(edit rest)
    share = @shares[judge]
    offset = offsets[judge]
    proof draw.next_contender(judge, start_of(rest))

    // The size of a hand keeps the total from wrapping.
    prove (@hand_size - count + 1) * @most <= u16.max_value()
    prove every k in 0..width {
      min(ceiling[k].saturating_sub(offset[k]), plateau) *% share == draw.held(k, judge)
    }

    for k in 0..width {
      total[k] = total[k] +% min(ceiling[k].saturating_sub(offset[k]), plateau) *% share
      ends[judge][k] = total[k]
    }

    count -= 1
  }

  total
}

// Finds the first judge in the hand whose tickets end after `ticket`, if there's one. The hands are
// searched from last to first, so it doesn't matter what `ticket` is if an earlier hand has the
// winner.
inline fn pick(hand: JudgeSet, ticket: Row, ends: [Row; 64], edit winners: Row) {
  claim every k in 0..width {
    is_picked(hand, ticket, ends, k, (old winners)[k], winners[k])
  }

  var rest = hand
  spec var end = 64
  while rest != 0 {
    invariant 0 <= end <= 64 and is_before(rest, hand, end)
    invariant every k in 0..width {
      winners[k] == picked(hand, ticket, ends, k, end, (old winners)[k])
    }

    judge = pop_last(edit rest)
    id = u16(judge)
    prove every k in 0..width {
      winners[k] == picked(hand, ticket, ends, k, judge + 1, (old winners)[k])
    } by {
      none_are_skipped(hand, ticket, ends, k, judge + 1, end, (old winners)[k])
    }

    for k in 0..width {
      winners[k] = if ticket[k] < ends[judge][k] { id } else { winners[k] }
    }

    spec end = judge
  }

  prove every k in 0..width {
    is_picked(hand, ticket, ends, k, (old winners)[k], winners[k])
  } by {
    none_are_skipped(hand, ticket, ends, k, 0, end, (old winners)[k])
  }
}

inline fn add(edit high: Row, edit low: Row, amount: Row) {
  claim every k in 0..width {
    whole(high[k], low[k]) == (whole((old high)[k], (old low)[k]) + amount[k]) % (1 << 32)
  }

  for k in 0..width {
    low[k] = low[k] +% amount[k]
    high[k] = if low[k] < amount[k] { high[k] +% 1 } else { high[k] }
  }
}

// Returns the middle and the top 16 bits of `count * roll`.
inline fn times_roll(count: u16, roll_high: u16, roll_low: u16) -> (u16, u16) {
  claim whole(result.1, result.0) == count * whole(roll_high, roll_low) / 65_536

  partial = count *% roll_high
  middle = partial +% high_product(count, roll_low)
  top = high_product(count, roll_high)
  (middle, if middle < partial { top +% 1 } else { top })
}

inline fn high_product(a: u16, b: u16) -> u16 { u16((u32(a) * u32(b)) >> 16) }
