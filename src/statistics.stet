// Says how unusual each actual count is among the replays, allowing for how many are compared. This
// is Westfall and Young's single-step method.
//
// A *run* is the actual year or a replay. If the court is honest, the actual year is just one more
// run, and is as likely as any other to have the oddest count. That only gives an exact level if
// all runs are scored alike, so `oddness_of` mustn't know which is the actual one.

// The accepted chance of calling any share of an honest court unusual.
pub type Level = Decimal(4) where 0 < it < 1

// A p-value: `as_odd` of the runs are at least as odd as the actual year, counting that year too.
pub data Chance { as_odd: Int, runs: Int }

pub fn Chance.is_within(self, level: Level) -> Bool { @as_odd * 10_000 <= level.units * @runs }

// One count in every run. The actual year's comes first.
pub type Sample = List<u32> where it.size >= 2

pub data Comparison {
  actual: Int,
  expected: F64,  // the replays' mean
  low: Int,       // at least 95% of the replays are from `low` to `high`
  high: Int,
  alone: Chance,     // of so odd a count here
  adjusted: Chance,  // of so odd a count in any comparison
}

pub fn compare(samples: [Sample]) -> List<Comparison> {
  require every sample in samples { sample.size == samples[0].size }

  first = samples.first() else return []
  var oddest = List.filled(first.size, Int.min_value())
  var alone = List<(Int, Chance)>()
  for sample in samples {
    scores = oddness_of(sample)
    for run, score in scores { oddest[run] = max(oddest[run], score) }
    alone.push((scores[0], chance_of(scores[0], scores)))
  }

  List.filled_by(samples.size, i => {
    (score, chance) = alone[i]
    var replays = copy samples[i][1..]
    replays.sort_by_int(count => count)
    outside = replays.size / 40
    Comparison {
      actual: samples[i][0],
      expected: F64(replays.sum()) / F64(replays.size),
      low: replays[outside],
      high: replays[replays.size - 1 - outside],
      alone: chance,
      adjusted: chance_of(score, oddest),
    }
  })
}

fn chance_of(score: Int, scores: [Int]) -> Chance {
  Chance { as_odd: scores.count(other => other >= score), runs: scores.size }
}

// Scores each run's count, so that an odder one scores higher, in a way that suits common and rare
// types of case alike. A count is odder if fewer runs are as far out on its side. With hundreds of
// comparisons, many runs are the farthest out in one, so a tie goes to the count that's more
// standard deviations from the mean.
fn oddness_of(counts: Sample) -> List<Int> {
  lowest = counts.min() else panic("a sample isn't empty")
  highest = counts.max() else panic("a sample isn't empty")
  var histogram = List.filled(Int(highest - lowest) + 1, 0)
  for count in counts { histogram[count - lowest] += 1 }

  // These come from the histogram, so their rounding doesn't depend on the order of the runs.
  runs = counts.size
  var sum = 0.0, squares = 0.0
  for value, times in histogram { sum += F64(times) * F64(value) }
  mean = sum / F64(runs)
  for value, times in histogram { squares += F64(times) * (F64(value) - mean).powi(2) }
  deviation = (squares / F64(runs)).sqrt()

  var scores = List<Int>(), below = 0
  for value, times in histogram {
    as_far_out = min(below + times, runs - below)
    distance = if lowest == highest { 0.0 } else { (F64(value) - mean).abs() / deviation }
    thousandths = (1000.0 * distance).to_int(0, tie_range - 1) else panic("see tie_range")
    scores.push(thousandths - as_far_out * tie_range)
    below += times
  }

  counts.map(count => scores[count - lowest])
}

// None of n numbers is more than sqrt(n) deviations from their mean, and there are at most 2^32
// runs.
const tie_range = 1000 << 17
