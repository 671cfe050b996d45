// Counts how many cases each judge gets, in every lane, without a sum for each judge and case. A
// case becomes a byte with a bit set for its judge, and those bytes are added up bit by bit, as a
// circuit would do it. So one instruction serves eight judges in 64 lanes.
part proofs/counter

import ./rules { JudgeId }

pub const width = 128

// Judges are looked up in tables of 64 bytes, and the last place stands for no judge.
pub const nobody: u8 = 63

// A judge in each lane.
pub type Judges = [u8; width]

// A bit for each of eight judges, in each lane.
type Bits = [u8; width]

// Terms are added up 2^batch_bits at a time, which carries one term past that many digits. Those
// carries wait to be added in the same way, so the higher digits are seldom touched.
const batch_bits = 4
const batch_size = 1 << batch_bits

pub type Counter {
  waiting: List<Judges>,
  added: Size = 0,
  octets: List<Octet>,
  judge_count: Size,
  pub readonly judges: ProofOnly<List<JudgeId>>,
  pub readonly room: ProofOnly<Int>,
}
  claim @waiting.size == batch_size and @judge_count == @judges.size
  claim @octets.size == (@judge_count + 7) / 8
  claim every at, octet in @octets { octet.is_for(@judges, 8 * at, @room) }

// The counts of eight judges. `bit_of` gives each of them a bit, and that bit of `digits[n]` is the
// nth binary digit of their count.
type Octet { bit_of: [u8; 64], digits: List<Bits>, carries: List<Bits> }

// It has room for `total` cases.
pub fn Counter.new(judges: [JudgeId], total: Int) -> Counter {
  require every judge in judges { judge < nobody }
  proved require every j in 0..judges.size {
    every i in 0..j { judges[i] != judges[j] }
  }

  claim result.judges == judges and result.room == total
  claim every seat in 0..judges.size {
    every k in 0..width { result.count(seat, k) == 0 }
  }

  Counter {
    waiting: List.filled(batch_size, [nobody; width]),
    octets: List.filled_by(judges.size.ceil_div(8), at => Octet.new(judges, 8 * at, total)),
    judge_count: judges.size,
    judges: proof_only(judges),
    room: proof_only(total),
  }
}

// It counts the eight judges from `first` on.
fn Octet.new(judges: [JudgeId], first: Size, total: Int) -> Octet {
  proved require every j in 0..judges.size {
    judges[j] < nobody and every i in 0..j { judges[i] != judges[j] }
  }

  claim result.is_for(judges, first, total)
  claim every k in 0..width {
    every b in 0..8 { result.total(0, k, b) == 0 }
  }

  var bit_of = [u8(0); 64]
  for i, judge in judges[first..].first_items(8) {
    invariant are_bits_of(bit_of, judges[..first + i], first)

    bit_of[judge] = u8(1 << i)
  }

  digits = List.filled(max(total.bit_width(), 2 * batch_bits), [u8(0); width])
  prove every k in 0..width {
    every b in 0..8 { number(digits, 2 * batch_bits, k, b) == 0 }
  } by {
    zeros_are_zero(digits, 2 * batch_bits, k, b)
  }

  prove total < pow2(total.bit_width()) <= pow2(digits.size)
  Octet { bit_of, digits, carries: List.filled(batch_size, [0; width]) }
}

pub inline fn Counter.add(edit self, judges: Judges) {
  claim @judges == old @judges and @room == old @room
  claim every seat, judge in @judges {
    every k in 0..width {
      sum = (old self).count(seat, k) + Int(judges[k] & 63 == judge)
      sum > @room or @count(seat, k) == sum
    }
  }

  edit row = @waiting[@added % batch_size]
  for k in 0..width { row[k] = judges[k] }
  @added += 1
  proof one_more_waits(old self, self, judges)
  if @added % batch_size == 0 { @add_waiting() }
}

// Appends each judge's counts, in the order that the judges were given.
pub fn Counter.finish(edit self, edit counts: List<[u32; width]>) {
  proved require @room < 1 << 32
  proved require every seat in 0..@judges.size {
    every k in 0..width { @count(seat, k) <= @room }
  }

  claim counts.size == old counts.size + old @judges.size
    and counts[..old counts.size] == old counts
  claim every seat in 0..old @judges.size {
    every k in 0..width {
      counts[old counts.size + seat][k] == (old self).count(seat, k)
    }
  }

  while @added % batch_size != 0 {
    invariant every seat in 0..@judges.size {
      every k in 0..width { @count(seat, k) == (old self).count(seat, k) }
    }

    @add([nobody; width])
  }

  spec full = self
  kept = @added / batch_size % batch_size
  for at, edit octet in @octets {
    invariant every i in 0..@octets.size {
      if i < at {
        @octets[i].has_flushed(full.octets[i], kept)
      } else {
        @octets[i] == full.octets[i]
      }
    }

    octet.flush(kept)
  }

  for i in 0..@judge_count {
    invariant counts.size == old counts.size + i and counts[..old counts.size] == old counts
    invariant every seat in 0..i {
      every k in 0..width { counts[old counts.size + seat][k] == full.count(seat, k) }
    }

    counts.push(read_counts(@octets[i / 8].digits, i % 8))
  }
}

// Adds the first `kept` carries to the digits.
fn Octet.flush(edit self, kept: Size) {
  proved require @has_shape() and kept < batch_size
  claim @has_flushed(old self, kept)

  @carries[kept..].fill([0; width])
  prove every k in 0..width {
    every b in 0..8 { @total(batch_size, k, b) == (old self).total(kept, k, b) }
  } by {
    same_ones(@carries, old @carries, kept, k, b)
  }

  @add_carries()
  prove every k in 0..width {
    every b in 0..8 { number(@digits, 0, k, b) == @total(0, k, b) }
  }
}

simd fn Counter.add_waiting(edit self) {
  proved require @added > 0 and @added % batch_size == 0
  claim @judges == old @judges and @room == old @room
  claim every seat in 0..@judges.size {
    every k in 0..width {
      sum = (old self).count_with((@added / batch_size - 1) % batch_size, batch_size, seat, k)
      sum > @room or @count(seat, k) == sum
    }
  }

  cases = @waiting[..batch_size]
  position = (@added / batch_size - 1) % batch_size
  for edit octet in @octets { octet.add_cases(cases, position) }

  prove every seat in 0..@judges.size {
    every k in 0..width {
      @count(seat, k) == @octets[seat / 8].total((position + 1) % batch_size, k, seat % 8)
    }
  }
}

// Adds a batch of cases, whose carry is kept at `position`.
inline fn Octet.add_cases(edit self, cases: [Judges], position: Int) {
  proved require @has_shape() and cases.size == batch_size and 0 <= position < batch_size
  claim @has_added(old self, cases, position)

  var bit_of = [u8(0); 64]
  for k in 0..64 { bit_of[k] = @bit_of[k] }
  for first in 0..width by 64 { @add_half(bit_of, cases, position, first) }

  if position == batch_size - 1 { @add_carries() }
}

// The same, for the 64 lanes that start at `first`.
inline fn Octet.add_half(edit self, bit_of: [u8; 64], cases: [Judges], position: Int, first: Size) {
  proved require @has_shape() and cases.size == batch_size and 0 <= position < batch_size
  proved require first <= 64 and bit_of == @bit_of
  claim @is_like(old self) and @keeps_other_lanes(old self, first)
  claim every k in first..first + 64 {
    every b in 0..8 {
      @total(position + 1, k, b)
        == (old self).total(position, k, b) + wins(bit_of, cases, batch_size, k, b)
    }
  }

  var terms = [[u8(0); 64]; batch_size]
  for i in 0..batch_size {
    invariant every done in 0..i {
      every k in 0..64 { terms[done][k] == bit_of[cases[done][first + k] & 63] }
    }

    for k in 0..64 { terms[i][k] = bit_of[cases[i][first + k] & 63] }
  }

  carry = add_batch(terms, first, edit @digits[..batch_bits])
  edit kept = @carries[position]
  for k in 0..64 { kept[first + k] = carry[k] }
  prove every k in first..first + 64 {
    every b in 0..8 {
      @total(position + 1, k, b)
        == (old self).total(position, k, b) + wins(bit_of, cases, batch_size, k, b)
    }
  } by {
    terms_are_wins(terms, bit_of, cases, batch_size, first, k - first, b)
  }
}

simd fn Octet.add_carries(edit self) {
  proved require @has_shape()
  claim @is_like(old self)
  claim every k in 0..width {
    every b in 0..8 { @has_carried(old self, k, b) }
  }

  for first in 0..width by 64 { @carry_half(first) }
}

inline fn Octet.carry_half(edit self, first: Size) {
  proved require @has_shape() and first <= 64
  claim @is_like(old self) and @keeps_other_lanes(old self, first)
  claim every k in first..first + 64 {
    every b in 0..8 { @has_carried(old self, k, b) }
  }

  var terms = [[u8(0); 64]; batch_size]
  for i in 0..batch_size {
    invariant every done in 0..i {
      every k in 0..64 { terms[done][k] == @carries[done][first + k] }
    }

    for k in 0..64 { terms[i][k] = @carries[i][first + k] }
  }

  var carry = add_batch(terms, first, edit @digits[batch_bits..2 * batch_bits])
  spec (middle, first_carry) = (@digits, carry)
  for at in 2 * batch_bits..@digits.size {
    invariant every k in 0..64 {
      carry[k] == carry_into(middle, first_carry[k], at, first + k)
    }

    invariant every place in 0..@digits.size {
      every k in 0..width {
        @digits[place][k]
          == if 2 * batch_bits <= place < at and first <= k < first + 64 {
            middle[place][k] ^ carry_into(middle, first_carry[k - first], place, k)
          } else {
            middle[place][k]
          }
      }
    }

    edit digit = @digits[at]
    for k in 0..64 {
      (digit[first + k], carry[k]) = (digit[first + k] ^ carry[k], digit[first + k] & carry[k])
    }
  }

  proof other_lanes_are_kept(self, old self, first)
  prove every k in first..first + 64 {
    every b in 0..8 { @has_carried(old self, k, b) }
  } by {
    ones_are_moved(terms, @carries, batch_size, first, k - first, b)
    carry_ripples(middle, @digits, first_carry[k - first], 2 * batch_bits, k, b)
    prove pow2(@digits.size) == 256 * pow2(@digits.size - 8)
  }
}

// Adds the terms to the 64 lanes that start at `first`, and returns the carry.
inline fn add_batch(terms: [[u8; 64]; batch_size], first: Size, edit digits: [Bits]) -> [u8; 64] {
  proved require first <= 64 and digits.size == batch_bits
  claim every place in 0..batch_bits { keeps_others(digits[place], (old digits)[place], first) }
  claim every k in 0..64 {
    every b in 0..8 {
      nibble(digits, 0, first + k, b) + 16 * bit(result[k], b)
        == nibble(old digits, 0, first + k, b) + ones(terms, batch_size, k, b)
    }
  }

  twos = add_pairs<16, 8>(terms, first, edit digits[0])
  fours = add_pairs<8, 4>(twos, first, edit digits[1])
  eights = add_pairs<4, 2>(fours, first, edit digits[2])
  sixteens = add_pairs<2, 1>(eights, first, edit digits[3])

  var carry = [u8(0); 64]
  for k in 0..64 { carry[k] = sixteens[0][k] }
  carry
}

// Adds the terms to a digit two at a time, and returns what each pair carries to the next digit.
inline fn add_pairs<count, pairs>(
  terms: [[u8; 64]; count],
  first: Size,
  edit digit: Bits,
) -> [[u8; 64]; pairs] {
  proved require first <= 64 and count == 2 * pairs
  claim keeps_others(digit, old digit, first)
  claim every k in 0..64 {
    every b in 0..8 {
      bit(digit[first + k], b) + 2 * ones(result, pairs, k, b)
        == bit((old digit)[first + k], b) + ones(terms, count, k, b)
    }
  }

  var sum = [u8(0); 64], carries = [[u8(0); 64]; pairs]
  for k in 0..64 { sum[k] = digit[first + k] }
  for i in 0..pairs {
    invariant every k in 0..64 { sum[k] == running_sum(terms, digit[first + k], i, k) }
    invariant every pair in 0..i {
      every k in 0..64 {
        carries[pair][k] == carry_of(terms, digit[first + k], pair, k)
      }
    }

    for k in 0..64 {
      (a, b, c) = (terms[2 * i][k], terms[2 * i + 1][k], sum[k])
      carries[i][k] = (a & b) | (c & (a ^ b))
      sum[k] = a ^ b ^ c
    }
  }

  prove every k in 0..64 {
    every b in 0..8 {
      bit(sum[k], b) + 2 * ones(carries, pairs, k, b)
        == bit(digit[first + k], b) + ones(terms, count, k, b)
    }
  } by {
    pairs_add_up(terms, carries, digit[first + k], pairs, k, b)
  }

  for k in 0..64 { digit[first + k] = sum[k] }
  carries
}

simd fn read_counts(digits: [Bits], b: Int) -> [u32; width] {
  require 0 <= b < 8
  claim every k in 0..width {
    number(digits, 0, k, b) >= 1 << 32 or result[k] == number(digits, 0, k, b)
  }

  var counts = [u32(0); width]
  for at, digit in reverse digits {
    invariant every k in 0..width {
      number(digits, at, k, b) >= 1 << 32 or counts[k] == number(digits, at, k, b)
    }

    for k in 0..width { counts[k] = (counts[k] <<% 1) | ((u32(digit[k]) >> b) & 1) }
  }

  counts
}
