import ./dice { Dice }

test "each lane rolls what its replay's own dice do" (seed: u64, first: u32) {
  var roller = Roller.new(seed, first)
  var plain = List.filled_by(width, k => Dice.for_replay(seed, first + k))
  for step in 0..3 * parts {
    roller.roll_ahead(step)
    roll = roller.roll_of(step)
    for k, edit dice in plain {
      expect (u32(roll.high[k]) << 16) | u32(roll.low[k]) == dice.roll()
    }
  }
}
