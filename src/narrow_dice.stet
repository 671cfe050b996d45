// The dice of 128 lanes. Loading and storing them for every roll would cost more than the roll, so
// each step takes a quarter of the lanes, and rolls those four times. That work depends on nothing
// else, so the processor can do it while it waits to start the step.
import ./counter { width }
import ./dice { DiceRows, roll_of }
import ./pool { Row }

// A 32-bit number in each lane.
pub data Halves { high: Row, low: Row }

const parts = 4
const part_width = width / parts

// One half of `rolls` is being used while the other is being filled.
// `next` is the step that it expects, and is below 0 while the first half is filled.
pub type Roller {
  rolls: [Halves; 2 * parts],
  dice: [DiceRows<part_width>; parts],
  pub readonly seed: ProofOnly<u64>,
  pub readonly first: ProofOnly<Size>,
  pub readonly next: ProofOnly<Int>,
}
  claim @next >= -parts
  claim every part in 0..parts {
    @dice[part].are_after(@seed, @first + part * part_width, rolled_by(@next, part))
  }

  claim every step in max(@next - 1, 0)..@next + 2 * parts {
    every k in 0..width {
      step >= rolled_by(@next, k / part_width)
        or @rolls[step % (2 * parts)].at(k) == roll_of(@seed, @first + k, step)
    }
  }

pub spec fn Halves.at(self, k: Int) -> Int {
  if 0 <= k < width { 65_536 * @high[k] + @low[k] } else { 0 }
}

// How many times a part's dice have been rolled before a step.
spec fn rolled_by(step: Int, part: Int) -> Int { (step + 2 * parts - 1 - part) / parts * parts }

// The lanes are the replays that start at `first`.
pub fn Roller.new(seed: u64, first: Size) -> Roller {
  claim result.seed == seed and result.first == first and result.next == 0

  var dice = [DiceRows<part_width>.new(seed, first); parts]
  for part in 1..parts { dice[part] = DiceRows.new(seed, first + part * part_width) }

  var roller = Roller {
    rolls: [Halves { high: [0; width], low: [0; width] }; 2 * parts],
    dice,
    seed: proof_only(seed),
    first: proof_only(first),
    next: proof_only(-parts),
  }

  for step in parts..2 * parts { roller.roll_ahead(step) }

  roller
}

// Every step has to call this once, in order, whether or not it uses its roll.
pub inline fn Roller.roll_ahead(edit self, step: Size) {
  proved require step == @next or step == @next + 2 * parts
  claim @next == old @next + 1 and @seed == old @seed and @first == old @first

  spec (replays, done) = (@first + step % parts * part_width, rolled_by(@next, step % parts))
  edit stored = @dice[step % parts]
  first = step % parts * part_width
  next_round = (step / parts + 1) % 2 * parts

  zeros = [u32(0); part_width]
  var dice = DiceRows { a: zeros, b: zeros, c: zeros, d: zeros }
  dice.copy_from(stored)
  for i in 0..parts {
    invariant dice.are_after(@seed, replays, done + i)
    invariant every at in 0..2 * parts {
      every k in 0..width {
        @rolls[at].at(k)
          == if next_round <= at < next_round + i and first <= k < first + part_width {
            Int(roll_of(@seed, @first + k, done + at - next_round))
          } else {
            (old @rolls)[at].at(k)
          }
      }
    }

    whole = dice.roll()
    prove every k in 0..part_width { whole[k] == roll_of(@seed, replays + k, done + i) }

    @rolls[next_round + i].put(first, whole)
  }

  stored.copy_from(dice)
  prove every part in 0..parts {
    rolled_by(@next + 1, part)
      == rolled_by(@next, part) + if part == step % parts { parts } else { 0 }
  }

  @next = proof_only(@next + 1)
}

inline fn Halves.put(edit self, first: Size, whole: [u32; part_width]) {
  claim every k in 0..width {
    @at(k) == if first <= k < first + part_width { Int(whole[k - first]) } else { (old self).at(k) }
  }

  for k in 0..part_width { @high[first + k] = u16(whole[k] >> 16) }
  for k in 0..part_width { @low[first + k] = u16.wrap(whole[k]) }
}

pub inline fn Roller.roll_of(self, step: Size) -> read Halves {
  proved require step == @next - 1
  claim every k in 0..width { result.at(k) == roll_of(@seed, @first + k, step) }

  @rolls[step % (2 * parts)]
}
