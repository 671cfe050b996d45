// Counts how many cases each judge gets, in every lane, without a sum for each judge and case. A
// case becomes a byte with a bit set for its judge, and those bytes are added up bit by bit, as a
// circuit would do it. So one instruction serves eight judges in 64 lanes.
import ./rules { JudgeId }

pub const width = 128

// Judges are looked up in tables of 64 bytes, and the last place stands for no judge.
pub const nobody: u8 = 63

// A judge in each lane.
pub type Judges = [u8; width]

// Cases are added up 2^batch_bits at a time.
const batch_bits = 4
const batch_size = 1 << batch_bits

pub type Counter {
  waiting: List<Judges>,
  waiting_count: Size = 0,
  octets: List<Octet>,
  judge_count: Size,
}

// The counts of eight judges. `bit_of` gives each of them a bit, and that bit of `digits[n]` is the
// nth binary digit of their count.
type Octet { bit_of: [u8; 64], digits: List<[u8; width]> }

// It has room for `total` cases.
pub fn Counter.new(judges: [JudgeId], total: Int) -> Counter {
  require every judge in judges { judge < nobody }

  digits = List.filled(max(total.bit_width(), batch_bits), [u8(0); width])
  Counter {
    waiting: List.filled(batch_size, [nobody; width]),
    octets: judges.chunks(8).map(eight => {
      var bit_of = [u8(0); 64]
      for i, judge in eight { bit_of[judge] = u8(1 << i) }
      Octet { bit_of, digits }
    }),
    judge_count: judges.size,
  }
}

pub inline fn Counter.add(edit self, judges: Judges) {
  edit row = @waiting[@waiting_count]
  for k in 0..width { row[k] = judges[k] }
  @waiting_count += 1
  if @waiting_count == batch_size {
    add_batch(@waiting, edit @octets)
    @waiting_count = 0
  }
}

// Appends each judge's counts, in the order that the judges were given.
pub fn Counter.finish(edit self, edit counts: List<[u32; width]>) {
  @waiting[@waiting_count..].fill([nobody; width])
  add_batch(@waiting, edit @octets)
  for i in 0..@judge_count { counts.push(read_counts(@octets[i / 8].digits, i % 8)) }
}

simd fn add_batch(cases: [Judges], edit octets: [Octet]) {
  require cases.size == batch_size

  for edit octet in octets {
    var bit_of = [u8(0); 64]
    for k in 0..64 { bit_of[k] = octet.bit_of[k] }
    for half in 0..width / 64 { add_lanes(cases, bit_of, 64 * half, edit octet.digits) }
  }
}

inline fn add_lanes(cases: [Judges], bit_of: [u8; 64], first: Size, edit digits: [[u8; width]]) {
  var terms = [[u8(0); 64]; batch_size]
  for i in 0..batch_size {
    for k in 0..64 { terms[i][k] = bit_of[cases[i][first + k] & 63] }
  }

  twos = add_pairs<16, 8>(terms, first, edit digits[0])
  fours = add_pairs<8, 4>(twos, first, edit digits[1])
  eights = add_pairs<4, 2>(fours, first, edit digits[2])
  sixteens = add_pairs<2, 1>(eights, first, edit digits[3])

  var carry = [u8(0); 64]
  for k in 0..64 { carry[k] = sixteens[0][k] }
  for edit digit in digits[batch_bits..] {
    for k in 0..64 {
      (digit[first + k], carry[k]) = (digit[first + k] ^ carry[k], digit[first + k] & carry[k])
    }
  }
}

// Adds the terms to a digit two at a time, and returns what each pair carries to the next digit.
inline fn add_pairs<count, pairs>(
  terms: [[u8; 64]; count],
  first: Size,
  edit digit: [u8; width],
) -> [[u8; 64]; pairs] {
  var sum = [u8(0); 64], carries = [[u8(0); 64]; pairs]
  for k in 0..64 { sum[k] = digit[first + k] }
  for i in 0..pairs {
    for k in 0..64 {
      (a, b, c) = (terms[2 * i][k], terms[2 * i + 1][k], sum[k])
      carries[i][k] = (a & b) | (c & (a ^ b))
      sum[k] = a ^ b ^ c
    }
  }

  for k in 0..64 { digit[first + k] = sum[k] }
  carries
}

simd fn read_counts(digits: [[u8; width]], bit: Int) -> [u32; width] {
  require 0 <= bit < 8

  var counts = [u32(0); width]
  for digit in reverse digits {
    for k in 0..width { counts[k] = (counts[k] <<% 1) | ((u32(digit[k]) >> bit) & 1) }
  }

  counts
}
