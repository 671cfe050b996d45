import random

// Rolls at the very edge of a judge's tickets are chosen on purpose, since a lost carry moves the
// winning ticket by only one.
test "the winner holds the ticket that the plain version draws" (seed: u64) {
  var rng = random.new(seed)
  factor = rng.between(1, 25)
  shares =
    List.filled_by(rng.between(1, [4, 20, 64][rng.below(3)]), _ => u32(factor * rng.between(1, 4)))
  plateau = [1, 4001, 16_383, rng.between(1, 16_383)][rng.below(4)]
  deck = Deck.of(shares, u32(plateau)) else panic("a judge has at most 4 x 16,383 tickets")
  judges = List<Size>.filled_by(shares.size, id => id).filter(id => id == 0 or rng.chance(0.9))

  var offsets = List.filled(shares.size, [u16(0); width]), expected = [u16(0); width]
  var roll = Halves { high: [0; width], low: [0; width] }, ends = [[u16(0); width]; 64]
  for k in 0..width {
    var ticket_ends = List<Int>(), total = 0
    for judge in judges {
      offset = if judge == 0 or rng.chance(0.5) { 0 } else { rng.below(2 * plateau) }
      offsets[judge][k] = u16(offset)
      total += max(plateau - offset, 0) * shares[judge]
      ticket_ends.push(total)
    }

    edge = (ticket_ends[rng.below(judges.size)] << 32).ceil_div(total) - rng.below(2)
    rolled = if k % 4 == 0 { rng.below(1 << 32) } else { edge % (1 << 32) }
    (roll.high[k], roll.low[k]) = (u16(rolled >> 16), u16.wrap(rolled))
    expected[k] = u16(judges[ticket_ends.count(end => end <= (total * rolled) >> 32)])
  }

  ceiling = [u16(plateau); width]
  expect deck.draw(judge_set.of(judges), offsets, ceiling, roll, edit ends, proof_only([]))
    == expected
}

test "a judge's tickets have to fit in 16 bits" {
  expect Deck.of([100, 20], 13_107) is some(Deck { hand_size: 1, .. })
  expect Deck.of([100, 20], 13_108) is none
}
