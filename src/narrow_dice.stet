// The dice of 128 lanes. Loading and storing them for every roll would cost more than the roll, so
// each step takes a quarter of the lanes, and rolls those four times. That work depends on nothing
// else, so the processor can do it while it waits to start the step.
import ./counter { width }
import ./dice { DiceRows }
import ./pool { Row }

// A 32-bit number in each lane.
pub data Halves { high: Row, low: Row }

const parts = 4
const part_width = width / parts

// One half of `rolls` is being used while the other is being filled.
pub type Roller { rolls: [Halves; 2 * parts], dice: [DiceRows<part_width>; parts] }

// The lanes are the replays that start at `first`.
pub fn Roller.new(seed: u64, first: Size) -> Roller {
  var roller = Roller {
    rolls: [Halves { high: [0; width], low: [0; width] }; 2 * parts],
    dice: [DiceRows.new(seed, first); parts],
  }

  for part in 1..parts {
    roller.dice[part] = DiceRows.new(seed, first + part * part_width)
  }

  for step in parts..2 * parts { roller.roll_ahead(step) }
  roller
}

// Every step has to call this once, in order, whether or not it uses its roll.
pub inline fn Roller.roll_ahead(edit self, step: Size) {
  edit stored = @dice[step % parts]
  first = step % parts * part_width
  next_round = (step / parts + 1) % 2 * parts

  // Copying a lane at a time keeps them in registers.
  zeros = [u32(0); part_width]
  var dice = DiceRows { a: zeros, b: zeros, c: zeros, d: zeros }
  for k in 0..part_width { dice.put(k, stored.at(k)) }
  for i in 0..parts {
    edit halves = @rolls[next_round + i]
    whole = dice.roll()
    for k in 0..part_width { halves.high[first + k] = u16(whole[k] >> 16) }
    for k in 0..part_width { halves.low[first + k] = u16.wrap(whole[k]) }
  }

  for k in 0..part_width { stored.put(k, dice.at(k)) }
}

pub inline fn Roller.roll_of(self, step: Size) -> read Halves { @rolls[step % (2 * parts)] }
