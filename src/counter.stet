// Counts how many cases each judge gets, in every lane, without a sum for each judge and case. A
// case becomes a byte with a bit set for its judge, and those bytes are added up bit by bit, as a
// circuit would do it. So one instruction serves eight judges in 64 lanes.
import ./rules { JudgeId }

pub const width = 128

// Judges are looked up in tables of 64 bytes, and the last place stands for no judge.
pub const nobody: u8 = 63

// A judge in each lane.
pub type Judges = [u8; width]

// A bit for each of eight judges, in each lane.
type Bits = [u8; width]

// Terms are added up 2^batch_bits at a time, which carries one term past that many digits. Those
// carries wait to be added in the same way, so the higher digits are seldom touched.
const batch_bits = 4
const batch_size = 1 << batch_bits

pub type Counter { waiting: List<Judges>, added: Size = 0, octets: List<Octet>, judge_count: Size }

// The counts of eight judges. `bit_of` gives each of them a bit, and that bit of `digits[n]` is the
// nth binary digit of their count.
type Octet { bit_of: [u8; 64], digits: List<Bits>, carries: List<Bits> }

// It has room for `total` cases.
pub fn Counter.new(judges: [JudgeId], total: Int) -> Counter {
  require every judge in judges { judge < nobody }

  digits = List.filled(max(total.bit_width(), 2 * batch_bits), [u8(0); width])
  Counter {
    waiting: List.filled(batch_size, [nobody; width]),
    octets: judges.chunks(8).map(eight => {
      var bit_of = [u8(0); 64]
      for i, judge in eight { bit_of[judge] = u8(1 << i) }
      Octet { bit_of, digits, carries: List.filled(batch_size, [0; width]) }
    }),
    judge_count: judges.size,
  }
}

pub inline fn Counter.add(edit self, judges: Judges) {
  edit row = @waiting[@added % batch_size]
  for k in 0..width { row[k] = judges[k] }
  @added += 1
  if @added % batch_size == 0 { @add_waiting() }
}

// Appends each judge's counts, in the order that the judges were given.
pub fn Counter.finish(edit self, edit counts: List<[u32; width]>) {
  while @added % batch_size != 0 { @add([nobody; width]) }
  for edit octet in @octets {
    octet.carries[@added / batch_size % batch_size..].fill([0; width])
    octet.add_carries()
  }

  for i in 0..@judge_count { counts.push(read_counts(@octets[i / 8].digits, i % 8)) }
}

simd fn Counter.add_waiting(edit self) {
  cases = @waiting[..batch_size]
  position = (@added / batch_size - 1) % batch_size
  for edit octet in @octets {
    var bit_of = [u8(0); 64]
    for k in 0..64 { bit_of[k] = octet.bit_of[k] }
    for first in 0..width by 64 {
      var terms = [[u8(0); 64]; batch_size]
      for i in 0..batch_size {
        for k in 0..64 { terms[i][k] = bit_of[cases[i][first + k] & 63] }
      }

      carry = add_batch(terms, first, edit octet.digits[..batch_bits])
      edit kept = octet.carries[position]
      for k in 0..64 { kept[first + k] = carry[k] }
    }

    if position == batch_size - 1 { octet.add_carries() }
  }
}

simd fn Octet.add_carries(edit self) {
  for first in 0..width by 64 {
    var terms = [[u8(0); 64]; batch_size]
    for i in 0..batch_size {
      for k in 0..64 { terms[i][k] = @carries[i][first + k] }
    }

    var carry = add_batch(terms, first, edit @digits[batch_bits..2 * batch_bits])
    for edit digit in @digits[2 * batch_bits..] {
      for k in 0..64 {
        (digit[first + k], carry[k]) = (digit[first + k] ^ carry[k], digit[first + k] & carry[k])
      }
    }
  }
}

// Adds the terms to the 64 lanes that start at `first`, and returns the carry.
inline fn add_batch(terms: [[u8; 64]; batch_size], first: Size, edit digits: [Bits]) -> [u8; 64] {
  twos = add_pairs<16, 8>(terms, first, edit digits[0])
  fours = add_pairs<8, 4>(twos, first, edit digits[1])
  eights = add_pairs<4, 2>(fours, first, edit digits[2])
  sixteens = add_pairs<2, 1>(eights, first, edit digits[3])

  var carry = [u8(0); 64]
  for k in 0..64 { carry[k] = sixteens[0][k] }
  carry
}

// Adds the terms to a digit two at a time, and returns what each pair carries to the next digit.
inline fn add_pairs<count, pairs>(
  terms: [[u8; 64]; count],
  first: Size,
  edit digit: Bits,
) -> [[u8; 64]; pairs] {
  var sum = [u8(0); 64], carries = [[u8(0); 64]; pairs]
  for k in 0..64 { sum[k] = digit[first + k] }
  for i in 0..pairs {
    for k in 0..64 {
      (a, b, c) = (terms[2 * i][k], terms[2 * i + 1][k], sum[k])
      carries[i][k] = (a & b) | (c & (a ^ b))
      sum[k] = a ^ b ^ c
    }
  }

  for k in 0..64 { digit[first + k] = sum[k] }
  carries
}

simd fn read_counts(digits: [Bits], bit: Int) -> [u32; width] {
  require 0 <= bit < 8

  var counts = [u32(0); width]
  for digit in reverse digits {
    for k in 0..width { counts[k] = (counts[k] <<% 1) | ((u32(digit[k]) >> bit) & 1) }
  }

  counts
}
