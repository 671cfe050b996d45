import random

fn as_odd(samples: [Sample]) -> List<(Int, Int)> {
  compare(samples).map(it => (it.alone.as_odd, it.adjusted.as_odd))
}

test "a count is summed up by the replays alone" {
  var counts: List<u32> = [500]
  counts.append(List.filled_by(80, n => u32(80 - n)))
  [result] = compare([counts])[..] else panic("there's one sample")
  expect (result.actual, result.expected, result.low, result.high) == (500, 40.5, 3, 78)
  expect result.adjusted == Chance { as_odd: 1, runs: 81 }
}

test "too few is as odd as too many, and a count that never varies isn't odd" {
  expect as_odd([[0, 5, 5, 5, 6]]) == [(1, 1)]
  expect as_odd([[9, 5, 5, 5, 4]]) == [(1, 1)]
  expect as_odd([[4, 5, 5, 5, 6]]) == [(2, 2)]
  expect as_odd([[5, 5, 5, 5, 5]]) == [(5, 5)]
}

test "another comparison counts against a finding, unless it says the same thing" {
  expect as_odd([[9, 5, 5, 5, 5], [5, 9, 5, 5, 5]]) == [(1, 2), (5, 5)]
  expect as_odd([[9, 5, 5, 5, 5], [1, 5, 5, 5, 5]]) == [(1, 1), (1, 1)]
}

test "a glaring count stands out among more comparisons than there are replays" {
  var rng = random.new(1)
  var samples = List<Sample>.filled_by(200, _ => List.filled_by(50, _ => u32(rng.below(100))))
  samples[7][0] = 400
  expect compare(samples)[7].adjusted.as_odd == 1
}

test "a chance is within a level that it equals" {
  expect Chance { as_odd: 5, runs: 100 }.is_within(0.05)
  expect not Chance { as_odd: 5, runs: 99 }.is_within(0.05)
}

// This is the whole guarantee: for an honest court, each run is equally likely to be the actual
// one.
test "of all runs, no more than the level would be accused" (seed: u64, level: Level) {
  var rng = random.new(seed)
  runs = rng.between(2, 20)
  samples = List<Sample>.filled_by(rng.below(6), _ => {
    spread = rng.between(1, 30)
    List.filled_by(runs, _ => u32(rng.below(1 + rng.below(spread))))
  })

  var accused = 0
  for run in 0..runs {
    var swapped = copy samples
    for edit sample in swapped { sample.swap(0, run) }
    results = compare(swapped)
    expect results.all(it => 1 <= it.alone.as_odd <= it.adjusted.as_odd <= runs)
    accused += Int(results.any(it => it.adjusted.is_within(level)))
  }

  expect accused * 10_000 <= level.units * runs
}
