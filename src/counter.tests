import random

test "the counts are those of a plain tally" (seed: u64) {
  expect_plain_counts(seed, Int(seed % 70))
}

test "so are those that carry into the higher digits" {
  expect_plain_counts(1, each(255, 256, 257, 530))
}

fn expect_plain_counts(seed: u64, total: Int) {
  var rng = random.new(seed), judges = List<JudgeId>.filled_by(nobody, id => id)
  rng.shuffle(edit judges)
  judges.truncate(rng.between(1, 18))

  var counter = Counter.new(judges, total), expected = List.filled(judges.size, [u32(0); width])
  for _ in 0..total {
    var row = [nobody; width]
    for k in 0..width {
      // The first lane gives every case to one judge, which takes every digit.
      position = if k == 0 { 0 } else { rng.below(judges.size + 1) }
      if position == judges.size { continue }
      row[k] = u8(judges[position])
      expected[position][k] += 1
    }

    counter.add(row)
  }

  var counts = List<[u32; width]>()
  counter.finish(edit counts)
  expect counts == expected
}
