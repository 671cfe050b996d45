// The random numbers. Each replay has a generator of its own, so its draws don't depend on which
// lane or core runs it. It's xoshiro128++, seeded by SplitMix64 (prng.di.unimi.it), since that
// needs only the 32-bit sums and shifts that every vector unit has.

pub data Dice { a: u32, b: u32, c: u32, d: u32 }

pub fn Dice.for_replay(seed: u64, replay: Size) -> Dice {
  // The seed is mixed first, so that nearby seeds don't share replays.
  start = split_mix(seed, 1)
  low = split_mix(start, 2 * replay + 1)
  high = split_mix(start, 2 * replay + 2)
  Dice { a: u32.wrap(low), b: u32(low >> 32), c: u32.wrap(high), d: u32(high >> 32) }
}

pub inline fn Dice.roll(edit self) -> u32 {
  roll = (@a +% @d).rotate_left(7) +% @a
  shifted = @b <<% 9
  @c ^= @a
  @d ^= @b
  @b ^= @c
  @a ^= @d
  @c ^= shifted
  @d = @d.rotate_left(11)
  roll
}

// What the claims mean by a replay's roll for a case.
pub spec fn roll_of(seed: u64, replay: Int, case: Int) -> u32 {
  opaque
  rolled(dice_after(seed, replay, case)).0
}

pub spec fn dice_after(seed: u64, replay: Int, rolls: Int) -> Dice {
  if rolls > 0 { return rolled(dice_after(seed, replay, rolls - 1)).1 }
  Dice.for_replay(seed, Size.of(replay) else 0)
}

// A roll, and the dice after it.
pub spec fn rolled(dice: Dice) -> (u32, Dice) {
  opaque
  var next = dice
  roll = next.roll()
  (roll, next)
}

// The dice of replays that come one after another, one in each lane.
pub data DiceRows<lanes> { a: [u32; lanes], b: [u32; lanes], c: [u32; lanes], d: [u32; lanes] }

pub fn DiceRows.new<lanes>(seed: u64, first: Size) -> DiceRows<lanes> {
  claim result.are_after(seed, first, 0)

  zeros = [u32(0); lanes]
  var rows = DiceRows { a: zeros, b: zeros, c: zeros, d: zeros }
  for k in 0..lanes { rows.put(k, Dice.for_replay(seed, first + k)) }

  rows
}

pub spec fn DiceRows.are_after(self, seed: u64, first: Int, rolls: Int) -> Bool {
  every k in 0..lanes { @at(k) == dice_after(seed, first + k, rolls) }
}

pub inline fn DiceRows.at(self, k: Size) -> Dice { Dice { a: @a[k], b: @b[k], c: @c[k], d: @d[k] } }

pub inline fn DiceRows.put(edit self, k: Size, dice: Dice) {
  (@a[k], @b[k], @c[k], @d[k]) = (dice.a, dice.b, dice.c, dice.d)
}

// Copying a lane at a time keeps them in registers.
pub inline fn DiceRows.copy_from(edit self, other: DiceRows<lanes>) {
  claim self == other

  for k in 0..lanes { @put(k, other.at(k)) }
}

pub inline fn DiceRows.roll(edit self) -> [u32; lanes] {
  claim every k in 0..lanes { (result[k], @at(k)) == rolled((old self).at(k)) }

  var rolls = [u32(0); lanes]
  for k in 0..lanes {
    var dice = @at(k)
    rolls[k] = dice.roll()
    @put(k, dice)
  }

  rolls
}

// Returns SplitMix64's nth number, counting from 1.
fn split_mix(seed: u64, n: Int) -> u64 {
  var z = seed +% u64(n) *% 0x9e37_79b9_7f4a_7c15
  z = (z ^ (z >> 30)) *% 0xbf58_476d_1ce4_e5b9
  z = (z ^ (z >> 27)) *% 0x94d0_49bb_1331_11eb
  z ^ (z >> 31)
}

test "the generators give their reference versions' numbers" {
  expect [1, 2].map(n => split_mix(0, n)) == [0xe220_a839_7b1d_cdaf, 0x6e78_9e6a_a1b9_65f4]

  var dice = Dice { a: 1, b: 2, c: 3, d: 4 }
  for expected in [641, 1_573_767, 3_222_811_527, 3_517_856_514, 836_907_274] {
    expect Int(dice.roll()) == expected
  }
}

// These come from test/model.py. The claims take the dice as they are, so only tests cover them.
test "a replay's dice depend on all of its seed and its number" {
  rolls = [0, 65_536, 4_294_967_295].map(replay => {
    var dice = Dice.for_replay(u64.max_value(), replay)
    dice.roll()
  })

  expect rolls == [3_599_651_311, 877_573_071, 4_125_299_208]
}
