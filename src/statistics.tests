import random
import ./profile { tie_range }

fn compare_all(samples: [Sample], level: Level = 0.05) -> List<Comparison> {
  compare(samples.size, samples.first()?.size else 0, level, i => samples[i]).comparisons
}

fn as_odd(samples: [Sample]) -> List<(Int, Int)> {
  compare_all(samples).map(it => (it.alone.as_odd, it.adjusted.as_odd))
}

test "a count is summed up by the replays alone" {
  var counts: List<u32> = [500]
  counts.append(List.filled_by(80, n => u32(80 - n)))
  [result] = compare_all([counts])[..] else panic("there's one sample")
  expect (result.actual, result.expected, result.low, result.high) == (500, 40.5, 3, 78)
  expect result.adjusted == Chance { as_odd: 1, runs: 81 }
}

test "too few is as odd as too many, and a count that never varies isn't odd" {
  expect as_odd([[0, 5, 5, 5, 6]]) == [(1, 1)]
  expect as_odd([[9, 5, 5, 5, 4]]) == [(1, 1)]
  expect as_odd([[4, 5, 5, 5, 6]]) == [(2, 2)]
  expect as_odd([[5, 5, 5, 5, 5]]) == [(5, 5)]
}

test "another comparison counts against a finding, unless it says the same thing" {
  expect as_odd([[9, 5, 5, 5, 5], [5, 9, 5, 5, 5]]) == [(1, 2), (5, 5)]
  expect as_odd([[9, 5, 5, 5, 5], [1, 5, 5, 5, 5]]) == [(1, 1), (1, 1)]
}

test "a glaring count stands out among more comparisons than there are replays" {
  var rng = random.new(1)
  var samples = List<Sample>.filled_by(200, _ => List.filled_by(50, _ => u32(rng.below(100))))
  samples[7][0] = 400
  expect compare_all(samples)[7].adjusted.as_odd == 1
}

test "a chance is within a level that it equals" {
  expect Chance { as_odd: 5, runs: 100 }.is_within(0.05)
  expect not Chance { as_odd: 5, runs: 99 }.is_within(0.05)
}

// This is the whole guarantee: for an honest court, each run is equally likely to be the actual
// one.
test "of all runs, no more than the level would be accused" (seed: u64, level: Level) {
  var rng = random.new(seed)
  runs = rng.between(2, 20)
  samples = List<Sample>.filled_by(rng.below(6), _ => {
    spread = rng.between(1, 30)
    List.filled_by(runs, _ => u32(rng.below(1 + rng.below(spread))))
  })

  var accused = 0
  for run in 0..runs {
    var swapped = copy samples
    for edit sample in swapped { sample.swap(0, run) }
    results = compare_all(swapped, level)
    expect results.all(it => 1 <= it.alone.as_odd <= it.adjusted.as_odd <= runs)
    accused += Int(results.any(it => it.adjusted.is_within(level)))
  }

  expect accused * 10_000 <= level.units * runs
}

// This is the worst case: each comparison has two runs of its own that are far out, and the actual
// year is the least so.
test "with enough replays, a count that's beyond them all is within the level" {
  level: Level = each(0.01, 0.05, 0.07, 0.5)
  count = each(1, 2, 7)
  samples = List<Sample>.filled_by(count, i => {
    var counts = List.filled(enough_replays(count, level) + 1, u32(100))
    (counts[2 * i], counts[2 * i + 1]) = (if i == 0 { 101 } else { 200 }, 0)
    counts
  })

  found = compare_all(samples, level)[0]
  expect found.is_beyond_replays and found.adjusted.as_odd == 2 * count
  expect found.adjusted.is_within(level)
}

// A sample of 100 runs, which has `count` in the runs from `start` to `end`, and 10 in the others.
fn spike(count: u32, start: Int, end: Int) -> Sample {
  List.filled_by(100, run => if start <= run < end { count } else { 10 })
}

// Here a count that 20 runs have is 2 deviations from the mean. With 21 it's 97% of that, and with
// 22 it's 94%.
test "a count is cleared if it's common, and nearly as far out, in any sample" {
  (other, level, as_odd) = each(
    (spike(11, 50, 71), Level.units(4000), 41),
    (spike(11, 10, 31), Level.units(3000), 31),  // A run only counts once.
    (spike(11, 50, 71), Level.units(4100), 20),  // They have to be over the level.
    (spike(11, 50, 71), Level.units(2000), 41),
    (spike(11, 50, 71), Level.units(1999), 20),  // It wouldn't have been named.
    (spike(11, 50, 72), Level.units(4000), 20),
    (spike(12, 50, 71), Level.units(4000), 20),
    (spike(11, 50, 71).map(count => if count == 10 { 12 } else { count }), Level.units(4000), 41),
  )

  expect compare_all([spike(11, 0, 20), other], level)[0].adjusted == Chance { as_odd, runs: 100 }
}

test "exactly 95% as far out is enough" {
  own = List<u32>.filled_by(100, run => u32(Int(run < 12) + Int(run < 28)))
  other = List<u32>.filled_by(100, run => u32(Int(run >= 7) + Int(run >= 88)))
  expect compare_all([own, other], 0.2)[0].adjusted.as_odd == 24
}

test "a count that's beyond every replay's isn't cleared" {
  // The other sample has it in two runs, and farther from its mean.
  var own = List<u32>.filled_by(100, run => u32(5 + 5 * (run % 2)))
  own[0] = 11
  found = compare_all([own, spike(11, 1, 3)], 0.02)[0]
  expect found.is_beyond_replays and found.adjusted.as_odd == 1
}

test "the comparisons are the plain version's" (seed: u64) {
  var rng = random.new(seed)
  runs = rng.between(2, 130)
  samples = List<Sample>.filled_by(rng.below(20), _ => {
    (lowest, spread) = (rng.below(1000), rng.between(1, 30))
    List.filled_by(runs, _ => u32(lowest + rng.below(1 + rng.below(spread))))
  })

  expect compare_all(samples) == plain_compare(samples, 0.05)
}

test "so are those of samples that share their counts, at any level" (seed: u64, level: Level) {
  var rng = random.new(seed)
  runs = rng.between(2, 130)
  samples = List<Sample>.filled_by(rng.below(20), _ => {
    (lowest, odds) = (rng.below(3), rng.between(2, 4))
    List.filled_by(runs, _ => u32(lowest + [0, 1, 2].count(_ => rng.below(odds) == 0)))
  })

  expect compare_all(samples, level) == plain_compare(samples, level)
}

// The plain version, which keeps every sample and sorts it.
fn plain_compare(samples: [Sample], level: Level) -> List<Comparison> {
  require every sample in samples { sample.size == samples[0].size }

  first = samples.first() else return []
  var oddest = List.filled(first.size, Int.min_value())
  var alone = List<(Int, Chance)>()
  for sample in samples {
    scores = plain_oddness(sample)
    for run, own in scores { oddest[run] = max(oddest[run], own) }
    alone.push((scores[0], chance_of(scores[0], scores)))
  }

  List.filled_by(samples.size, i => {
    (own, chance) = alone[i]
    var replays = copy samples[i][1..]
    replays.sort_by_int(count => count)
    outside = replays.size / 40
    is_beyond_replays = not (replays[0] <= samples[i][0] <= replays[replays.size - 1])
    (adjusted, alike) = (chance_of(own, oddest), plain_alike(samples, samples[i]))
    is_cleared = adjusted.is_within(level) and not alike.is_within(level) and not is_beyond_replays
    Comparison {
      actual: samples[i][0],
      expected: F64(replays.sum()) / F64(replays.size),
      low: replays[outside],
      high: replays[replays.size - 1 - outside],
      alone: chance,
      adjusted: if is_cleared { alike } else { adjusted },
      is_beyond_replays,
    }
  })
}

// The runs that have the actual count of `own` in any sample, at least 95% as far from its mean.
fn plain_alike(samples: [Sample], own: Sample) -> Chance {
  (offset, variance) = exact_distance(own, own[0])
  var is_alike = List.filled(own.size, false)
  for sample in samples {
    (other_offset, other_variance) = exact_distance(sample, own[0])
    if 100 * 100 * other_offset * variance < 95 * 95 * offset * other_variance { continue }
    for run, count in sample { is_alike[run] = is_alike[run] or count == own[0] }
  }

  Chance { as_odd: is_alike.count(flag => flag), runs: own.size }
}

// The square of the count's number of deviations from the mean, as a fraction.
fn exact_distance(sample: Sample, count: Int) -> (i128, i128) {
  (runs, sum) = (i128(sample.size), i128(sample.sum()))
  variance = runs * sample.sum(other => Int(other) * other) - sum * sum
  if variance == 0 { (0, 1) } else { ((runs * count - sum) * (runs * count - sum), variance) }
}

fn chance_of(own: Int, scores: [Int]) -> Chance {
  Chance { as_odd: scores.count(other => other >= own), runs: scores.size }
}

fn plain_oddness(counts: Sample) -> List<Int> {
  lowest = counts.min() else panic("a sample isn't empty")
  highest = counts.max() else panic("a sample isn't empty")
  var histogram = List.filled(Int(highest - lowest) + 1, 0)
  for count in counts { histogram[count - lowest] += 1 }

  // These come from the histogram, so their rounding doesn't depend on the order of the runs.
  runs = counts.size
  var sum = 0.0, squares = 0.0
  for value, times in histogram { sum += F64(times) * F64(value) }
  mean = sum / F64(runs)
  for value, times in histogram { squares += F64(times) * (F64(value) - mean).powi(2) }
  deviation = (squares / F64(runs)).sqrt()

  var scores = List<Int>(), below = 0
  for value, times in histogram {
    as_far_out = min(below + times, runs - below)
    distance = if lowest == highest { 0.0 } else { (F64(value) - mean).abs() / deviation }
    thousandths = (1000.0 * distance).to_int(0, tie_range - 1) else panic("see tie_range")
    scores.push(thousandths - as_far_out * tie_range)
    below += times
  }

  counts.map(count => scores[count - lowest])
}
