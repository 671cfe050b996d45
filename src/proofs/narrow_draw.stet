part of narrow_draw

// One draw, in every lane. `holders` says who holds each lane's winning ticket.
pub spec data Draw {
  deck: Deck,
  contenders: JudgeSet,
  offsets: List<Row>,
  ceiling: Row,
  roll: Halves,
  holders: List<Int>,
}

// A judge's tickets in lane `k`.
pub spec fn Draw.held(self, k: Int, judge: Int) -> Int {
  opaque

  claim 0 <= result <= @deck.most
  claim has_bit(@contenders, judge) or result == 0

  if not (has_bit(@contenders, judge) and 0 <= k < width) { return 0 }
  min(max(@ceiling[k] - offset_of(@offsets, judge, k), 0), @deck.plateau) * @deck.shares[judge]
}

// Where they begin.
pub spec fn Draw.before(self, k: Int, judge: Int) -> Int {
  opaque

  claim result >= 0

  if judge <= 0 { 0 } else { @before(k, judge - 1) + @held(k, judge - 1) }
}

pub spec fn Draw.ticket(self, k: Int) -> Int { scaled(@before(k, 64), @roll.at(k)) }

pub spec fn scaled(total: Int, roll: Int) -> Int {
  opaque

  claim if total >= 0 and 0 <= roll < 1 << 32 { 0 <= result <= total }

  total * roll / (1 << 32)
}

pub spec fn Draw.is_won(self) -> Bool {
  @holders.size == width and every k in 0..width {
    holder = @holders[k]
    0 <= holder < 64 and @before(k, holder) <= @ticket(k) < @before(k, holder + 1)
  }
}

spec fn Draw.is_from(self, deck: Deck, offsets: [Row], ceiling: Row) -> Bool {
  identical(@deck, deck) and @offsets == offsets and @ceiling == ceiling
}

spec fn whole(high: u16, low: u16) -> Int { 65_536 * high + low }

// The winning ticket less those before a judge's, as 32 bits.
spec fn Draw.left(self, k: Int, judge: Int) -> Int {
  (@ticket(k) - @before(k, judge)).floor_mod(1 << 32)
}

// It has the contenders from some judge on.
spec fn Draw.is_rest(self, rest: JudgeSet) -> Bool {
  every judge in 0..64 {
    has_bit(rest, judge) == (has_bit(@contenders, judge) and judge >= start_of(rest))
  }
}

spec fn is_before(part: JudgeSet, set: JudgeSet, end: Int) -> Bool {
  every judge in 0..64 {
    has_bit(part, judge) == (has_bit(set, judge) and judge < end)
  }
}

// The contenders from `start` to `end` are one hand.
spec fn Draw.has_ends(self, ends: [Row; 64], start: Int, end: Int) -> Bool {
  every judge in 0..64 {
    every k in 0..width {
      if start <= judge < end and has_bit(@contenders, judge) {
        ends[judge][k] == @before(k, judge + 1) - @before(k, start)
      }
    }
  }
}

// The contenders before `end` have been dealt, and `leads` has the first of each hand.
spec fn Draw.has_hands(self, ends: [Row; 64], leads: JudgeSet, starts: [Int], end: Int) -> Bool {
  starts.size == 64
    and (every lead in 0..64 {
      if has_bit(leads, lead) { lead < end and has_bit(@contenders, lead) }
    })
    and every judge in 0..64 {
      if judge < end and has_bit(@contenders, judge) {
        starts[judge] <= judge
          and has_bit(leads, starts[judge])
          and (every lead in 0..64 {
            if has_bit(leads, lead) and lead <= judge { lead <= starts[judge] }
          })
          and every k in 0..width {
            ends[judge][k] == @before(k, judge + 1) - @before(k, starts[judge])
          }
      }
    }
}

spec fn with_hand(starts: [Int], start: Int) -> [Int] {
  claim result.size == starts.size
  claim every judge in 0..starts.size {
    result[judge] == if judge < start { starts[judge] } else { start }
  }

  range_list(0, starts.size).map(judge => if judge < start { starts[judge] } else { start })
}

proof fn Draw.is_a_hand(
  self,
  ends: [Row; 64],
  leads: JudgeSet,
  starts: [Int],
  hand: JudgeSet,
  start: Int,
  last: Int,
  end: Int,
) {
  require @has_hands(ends, leads, starts, 64), has_bit(leads, start), end <= 64
  require every lead in start + 1..end { not has_bit(leads, lead) }
  require every judge in 0..64 {
    has_bit(hand, judge) == (has_bit(@contenders, judge) and start <= judge < end)
  }

  require has_bit(hand, last), every judge in 0..64 { judge <= last or not has_bit(hand, judge) }
  claim @has_ends(ends, start, end)
  claim every k in 0..width { ends[last][k] == @before(k, end) - @before(k, start) }
}

proof fn lowest_bit(set: JudgeSet) {
  require set != 0
  claim every judge in 0..64 { has_bit(set & (0 -% set), judge) == (judge == start_of(set)) }
}

pub proof fn Draw.grows(self, k: Int, from: Int, to: Int) {
  require 0 <= from <= to
  decreases to
  claim @before(k, from) <= @before(k, to)
  claim if every judge in from..to { not has_bit(@contenders, judge) } {
    @before(k, from) == @before(k, to)
  }

  if from < to { @grows(k, from, to - 1) }
}

proof fn Draw.start(self) {
  require @is_won()

  spec first = start_of(@contenders)
  claim size_of(@contenders, first) == 0
  claim every k in 0..width {
    @before(k, first) == 0 and @before(k, 0) == 0 and has_bit(@contenders, @holders[k])
  } by {
    @grows(k, 0, first)
  }
}

proof fn two_hands_are_enough(set: JudgeSet, end: Int) {
  require 0 <= end <= 64
  claim if has_bit(set, end) { size_of(set, end) < size_of(set, 64) }
}

proof fn Draw.next_contender(self, judge: Int, next: Int) {
  require has_bit(@contenders, judge), judge < next
  require every other in judge + 1..next { not has_bit(@contenders, other) }
  claim size_of(@contenders, next) == size_of(@contenders, judge) + 1
  claim every k in 0..width {
    @before(k, next) == @before(k, judge + 1) == @before(k, judge) + @held(k, judge)
  }
}

proof fn Draw.has_few_tickets(self, k: Int, end: Int) {
  require 0 <= end
  claim @before(k, end) <= end * u16.max_value()

  if end > 0 { @has_few_tickets(k, end - 1) }
}

// The first judge from `from` on whose tickets end after the lane's ticket, or else `before`.
spec fn picked(
  hand: JudgeSet,
  ticket: Row,
  ends: [Row; 64],
  k: Int,
  from: Int,
  before: Int,
) -> Int {
  decreases 64 - from

  if not (0 <= from < 64 and 0 <= k < width) { return before }
  if has_bit(hand, from) and ticket[k] < ends[from][k] { return from }
  picked(hand, ticket, ends, k, from + 1, before)
}

spec fn is_picked(
  hand: JudgeSet,
  ticket: Row,
  ends: [Row; 64],
  k: Int,
  before: Int,
  after: Int,
) -> Bool {
  after == picked(hand, ticket, ends, k, 0, before)
}

proof fn none_are_skipped(
  hand: JudgeSet,
  ticket: Row,
  ends: [Row; 64],
  k: Int,
  from: Int,
  to: Int,
  before: Int,
) {
  require 0 <= from <= to <= 64, 0 <= k < width
  require every judge in from..to { not has_bit(hand, judge) or ticket[k] >= ends[judge][k] }
  decreases to - from
  claim picked(hand, ticket, ends, k, from, before) == picked(hand, ticket, ends, k, to, before)

  if from < to {
    none_are_skipped(hand, ticket, ends, k, from + 1, to, before)
  }
}

// A hand that starts no later than the holder picks them if they're in it. If it's all before them,
// it picks nobody.
proof fn Draw.picks_holder(
  self,
  k: Int,
  hand: JudgeSet,
  start: Int,
  end: Int,
  ticket: Row,
  ends: [Row; 64],
  before: Int,
  after: Int,
) {
  require @is_won(), 0 <= k < width, 0 <= start, @has_ends(ends, start, end)
  require is_picked(hand, ticket, ends, k, before, after)
  require every judge in 0..64 {
    if has_bit(hand, judge) { has_bit(@contenders, judge) and start <= judge < end }
  }

  spec (holder, left) = (@holders[k], @ticket(k) - @before(k, start))
  claim if holder >= start { left >= 0 }
  claim if start <= holder < end { left <= u16.max_value() }
  claim if holder >= start and ticket[k] == min(left, u16.max_value()) {
    if has_bit(hand, holder) {
      after == holder
    } else {
      after == before or any judge in holder..64 { has_bit(hand, judge) }
    }
  }

  @start()
  if holder >= start { @grows(k, start, holder) }
  if holder >= start and ticket[k] == min(left, u16.max_value()) {
    none_are_skipped(hand, ticket, ends, k, 0, holder, before)
    if every judge in holder..64 { not has_bit(hand, judge) } {
      none_are_skipped(hand, ticket, ends, k, 0, 64, before)
    }
  }
}

spec fn divides(factor: Int, n: Int) -> Bool {
  if factor == 0 { n == 0 } else { n % factor == 0 }
}
