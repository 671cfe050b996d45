part of counter

// Below, `k` is a lane, and `b` is the bit that stands for one of an octet's judges.

// How many cases the judge in a seat has had, in one lane.
pub spec fn Counter.count(self, seat: Int, k: Int) -> Int {
  opaque
  @count_with(@added / batch_size % batch_size, @added % batch_size, seat, k)
}

// The same, if so many carries and so many cases are waiting.
spec fn Counter.count_with(self, carries: Int, cases: Int, seat: Int, k: Int) -> Int {
  if not (0 <= seat < @judge_count) { return 0 }
  octet = @octets[seat / 8]
  octet.total(carries, k, seat % 8) + wins(octet.bit_of, @waiting, cases, k, seat % 8)
}

spec fn Octet.total(self, carries: Int, k: Int, b: Int) -> Int {
  nibble(@digits, 0, k, b)
    + 16 * nibble(@digits, batch_bits, k, b)
    + 256 * number(@digits, 2 * batch_bits, k, b)
    + 16 * ones(@carries, carries, k, b)
}

spec fn bit(byte: u8, b: Int) -> Int {
  opaque

  claim 0 <= result <= 1

  if 0 <= b < 8 { Int((byte >> b) & 1) } else { 0 }
}

spec fn byte_at(rows: [[u8]], at: Int, k: Int) -> u8 {
  if 0 <= at < rows.size and 0 <= k < rows[at].size { rows[at][k] } else { 0 }
}

// The four digits from `at` on, as a number.
spec fn nibble(digits: [[u8]], at: Int, k: Int, b: Int) -> Int {
  bit(byte_at(digits, at, k), b)
    + 2 * bit(byte_at(digits, at + 1, k), b)
    + 4 * bit(byte_at(digits, at + 2, k), b)
    + 8 * bit(byte_at(digits, at + 3, k), b)
}

// All the digits from `at` on.
spec fn number(digits: [[u8]], at: Int, k: Int, b: Int) -> Int {
  decreases digits.size - at
  claim result >= 0

  if at >= digits.size { return 0 }
  bit(byte_at(digits, at, k), b) + 2 * number(digits, at + 1, k, b)
}

// How many of the first `end` rows have the bit.
spec fn ones(rows: [[u8]], end: Int, k: Int, b: Int) -> Int {
  claim result >= 0

  if end <= 0 {
    0
  } else {
    ones(rows, end - 1, k, b) + bit(byte_at(rows, end - 1, k), b)
  }
}

// How many of the first `end` cases went to the bit's judge.
spec fn wins(bit_of: [u8], cases: [[u8]], end: Int, k: Int, b: Int) -> Int {
  claim result >= 0

  if end <= 0 { return 0 }
  wins(bit_of, cases, end - 1, k, b) + bit(bit_of.get(byte_at(cases, end - 1, k) & 63) else 0, b)
}

spec fn Octet.has_shape(self) -> Bool {
  @digits.size >= 2 * batch_bits and @carries.size == batch_size
}

spec fn Octet.is_for(self, judges: [JudgeId], first: Int, room: Int) -> Bool {
  @has_shape()
    and room < pow2(@digits.size)
    and are_bits_of(@bit_of, judges, first)
    and every judge in judges { judge < nobody }
}

spec fn are_bits_of(bit_of: [u8; 64], judges: [JudgeId], first: Int) -> Bool {
  every judge in 0..64 {
    every b in 0..8 {
      bit(bit_of[judge], b) == Int(0 <= first + b < judges.size and judges[first + b] == judge)
    }
  }
}

spec fn Octet.is_like(self, before: Octet) -> Bool {
  @bit_of == before.bit_of
    and @digits.size == before.digits.size
    and @carries.size == before.carries.size
}

spec fn keeps_others(row: Bits, before: Bits, first: Int) -> Bool {
  every k in 0..width { first <= k < first + 64 or row[k] == before[k] }
}

// The totals are as they were, outside the 64 lanes from `first` on.
spec fn Octet.keeps_other_lanes(self, before: Octet, first: Int) -> Bool {
  every k in 0..width {
    first <= k < first + 64 or every b in 0..8 {
      every carries in 0..batch_size + 1 { @total(carries, k, b) == before.total(carries, k, b) }
    }
  }
}

proof fn other_lanes_are_kept(after: Octet, before: Octet, first: Int) {
  require after.is_like(before)
  require every at in 0..after.digits.size {
    keeps_others(after.digits[at], before.digits[at], first)
  }

  require every at in 0..after.carries.size {
    keeps_others(after.carries[at], before.carries[at], first)
  }

  claim after.keeps_other_lanes(before, first)

  prove every k in 0..width {
    every b in 0..8 {
      every carries in 0..batch_size + 1 {
        first <= k < first + 64 or after.total(carries, k, b) == before.total(carries, k, b)
      }
    }
  } by {
    same_ones(after.carries, before.carries, carries, k, b)
    same_number(after.digits, before.digits, 2 * batch_bits, k, b)
  }
}

spec fn Octet.has_carried(self, before: Octet, k: Int, b: Int) -> Bool {
  sum = before.total(batch_size, k, b)
  sum >= pow2(@digits.size) or @total(0, k, b) == sum
}

spec fn Octet.has_added(self, before: Octet, cases: [Judges], position: Int) -> Bool {
  @is_like(before) and every k in 0..width {
    every b in 0..8 {
      sum = before.total(position, k, b) + wins(@bit_of, cases, batch_size, k, b)
      sum >= pow2(@digits.size) or @total((position + 1) % batch_size, k, b) == sum
    }
  }
}

spec fn Octet.has_flushed(self, before: Octet, kept: Int) -> Bool {
  @is_like(before) and every k in 0..width {
    every b in 0..8 {
      sum = before.total(kept, k, b)
      sum >= pow2(@digits.size) or number(@digits, 0, k, b) == sum
    }
  }
}

proof fn one_more_waits(before: Counter, after: Counter, judges: Judges) {
  spec at = before.added % batch_size

  require after.octets == before.octets,
    after.judges == before.judges,
    after.added == before.added + 1
  require after.waiting[at] == judges, every i in 0..at { after.waiting[i] == before.waiting[i] }

  claim every seat, judge in after.judges {
    every k in 0..width {
      sum = before.count(seat, k) + Int(judges[k] & 63 == judge)
      after.count_with(before.added / batch_size % batch_size, at + 1, seat, k) == sum
        and (at == batch_size - 1 or after.count(seat, k) == sum)
    }
  } by {
    same_wins(after.octets[seat / 8].bit_of, after.waiting, before.waiting, at, k, seat % 8)
  }
}

proof fn same_ones(rows: [[u8]], others: [[u8]], end: Int, k: Int, b: Int) {
  require every at in 0..end { byte_at(rows, at, k) == byte_at(others, at, k) }
  claim ones(rows, end, k, b) == ones(others, end, k, b)

  if end > 0 { same_ones(rows, others, end - 1, k, b) }
}

proof fn same_wins(bit_of: [u8], cases: [[u8]], others: [[u8]], end: Int, k: Int, b: Int) {
  require every at in 0..end { byte_at(cases, at, k) == byte_at(others, at, k) }
  claim wins(bit_of, cases, end, k, b) == wins(bit_of, others, end, k, b)

  if end > 0 { same_wins(bit_of, cases, others, end - 1, k, b) }
}

proof fn same_number(digits: [[u8]], others: [[u8]], at: Int, k: Int, b: Int) {
  require digits.size == others.size
  require every place in at..digits.size { byte_at(digits, place, k) == byte_at(others, place, k) }
  decreases digits.size - at
  claim number(digits, at, k, b) == number(others, at, k, b)

  if at < digits.size { same_number(digits, others, at + 1, k, b) }
}

proof fn zeros_are_zero(digits: [[u8]], at: Int, k: Int, b: Int) {
  require every place in at..digits.size { byte_at(digits, place, k) == 0 }
  decreases digits.size - at
  claim number(digits, at, k, b) == 0 and bit(0, b) == 0

  if at < digits.size { zeros_are_zero(digits, at + 1, k, b) }
}

proof fn ones_are_moved(terms: [[u8]], rows: [[u8]], end: Int, first: Int, k: Int, b: Int) {
  require every at in 0..end { byte_at(terms, at, k) == byte_at(rows, at, first + k) }
  claim ones(terms, end, k, b) == ones(rows, end, first + k, b)

  if end > 0 { ones_are_moved(terms, rows, end - 1, first, k, b) }
}

proof fn terms_are_wins(
  terms: [[u8]],
  bit_of: [u8; 64],
  cases: [[u8]],
  end: Int,
  first: Int,
  k: Int,
  b: Int,
) {
  require every at in 0..end {
    byte_at(terms, at, k) == bit_of[byte_at(cases, at, first + k) & 63]
  }

  claim ones(terms, end, k, b) == wins(bit_of, cases, end, first + k, b)

  if end > 0 { terms_are_wins(terms, bit_of, cases, end - 1, first, k, b) }
}

// A digit, once so many pairs of terms have been added to it.
spec fn running_sum(terms: [[u8]], digit: u8, pairs: Int, k: Int) -> u8 {
  if pairs <= 0 { return digit }
  byte_at(terms, 2 * pairs - 2, k)
    ^ byte_at(terms, 2 * pairs - 1, k)
    ^ running_sum(terms, digit, pairs - 1, k)
}

spec fn carry_of(terms: [[u8]], digit: u8, pair: Int, k: Int) -> u8 {
  (x, y) = (byte_at(terms, 2 * pair, k), byte_at(terms, 2 * pair + 1, k))
  (x & y) | (running_sum(terms, digit, pair, k) & (x ^ y))
}

proof fn adds_three(x: u8, y: u8, z: u8, b: Int) {
  claim bit(x ^ y ^ z, b) + 2 * bit((x & y) | (z & (x ^ y)), b) == bit(x, b) + bit(y, b) + bit(z, b)
}

proof fn adds_two(x: u8, y: u8, b: Int) {
  claim bit(x ^ y, b) + 2 * bit(x & y, b) == bit(x, b) + bit(y, b)
}

proof fn pairs_add_up(terms: [[u8]], carries: [[u8]], digit: u8, pairs: Int, k: Int, b: Int) {
  require every pair in 0..pairs { byte_at(carries, pair, k) == carry_of(terms, digit, pair, k) }
  claim bit(running_sum(terms, digit, pairs, k), b) + 2 * ones(carries, pairs, k, b)
    == bit(digit, b) + ones(terms, 2 * pairs, k, b)

  if pairs > 0 {
    pairs_add_up(terms, carries, digit, pairs - 1, k, b)
    (x, y) = (byte_at(terms, 2 * pairs - 2, k), byte_at(terms, 2 * pairs - 1, k))
    adds_three(x, y, running_sum(terms, digit, pairs - 1, k), b)
  }
}

// What's carried into one of the high digits.
spec fn carry_into(digits: [[u8]], carry: u8, at: Int, k: Int) -> u8 {
  if at <= 2 * batch_bits { return carry }
  byte_at(digits, at - 1, k) & carry_into(digits, carry, at - 1, k)
}

proof fn carry_ripples(before: [[u8]], after: [[u8]], carry: u8, at: Int, k: Int, b: Int) {
  require 2 * batch_bits <= at <= before.size, after.size == before.size
  require every place in at..before.size {
    byte_at(after, place, k) == byte_at(before, place, k) ^ carry_into(before, carry, place, k)
  }

  decreases before.size - at

  spec sum = number(before, at, k, b) + bit(carry_into(before, carry, at, k), b)
  claim sum >= pow2(before.size - at) or number(after, at, k, b) == sum

  if at < before.size {
    carry_ripples(before, after, carry, at + 1, k, b)
    adds_two(byte_at(before, at, k), carry_into(before, carry, at, k), b)
  }
}
