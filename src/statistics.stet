// Says how unusual each actual count is among the replays, allowing for how many are compared. This
// is Westfall and Young's single-step method.
//
// A *run* is the actual year or a replay. If the court is honest, the actual year is just one more
// run, and is as likely as any other to have the oddest count. That only gives an exact level if
// all runs are scored alike, so `oddness_of` mustn't know which is the actual one.
import parallel

// The accepted chance of calling any share of an honest court unusual.
pub type Level = Decimal(4) where 0 < it < 1

// A p-value: `as_odd` of the runs are at least as odd as the actual year, counting that year too.
pub data Chance { as_odd: Int, runs: Int }

pub fn Chance.is_within(self, level: Level) -> Bool { @as_odd * 10_000 <= level.units * @runs }

// One count in every run. The actual year's comes first.
pub type Sample = List<u32> where it.size >= 2

pub data Comparison {
  actual: Int,
  expected: F64,  // the replays' mean
  low: Int,       // at least 95% of the replays are from `low` to `high`
  high: Int,
  alone: Chance,     // of so odd a count here
  adjusted: Chance,  // of so odd a count in any comparison
}

// Compares `count` samples, each of `runs` runs. They're asked for as they're needed, since all of
// them together would be large.
pub fn compare(count: Size, runs: Size, sample_at: pure fn(Size) -> Sample) -> List<Comparison> {
  found = parallel.fold(
    count,
    8,
    Findings { oddest: List.filled(runs, Int.min_value()) },
    (edit findings, i) => findings.add(sample_at(i)),
    (edit findings, take later) => findings.join(later),
  )

  var oddest = take found.oddest
  oddest.sort_by_int(score => score)
  found.scored.map(((score, comparison)) => {
    as_odd = runs - oddest.partition_point(other => other < score)
    Comparison { ..comparison, adjusted: Chance { as_odd, runs } }
  })
}

// `oddest` is each run's highest score so far. `scored` has each sample's actual score, and its
// comparison, which isn't adjusted yet.
type Findings { oddest: List<Int>, scored: List<(Int, Comparison)> = [] }

fn Findings.add(edit self, sample: Sample) {
  require sample.size == @oddest.size

  lowest = sample.min() else panic("a sample isn't empty")
  highest = sample.max() else panic("a sample isn't empty")
  var histogram = List.filled(Int(highest - lowest) + 1, 0)
  for count in sample { histogram[count - lowest] += 1 }

  scores = oddness_of(histogram)
  for run, edit score in @oddest { score = max(score, scores[sample[run] - lowest]) }

  actual_score = scores[sample[0] - lowest]
  var alone = Chance { as_odd: 0, runs: sample.size }
  for value, times in histogram {
    if scores[value] >= actual_score { alone.as_odd += times }
  }

  histogram[sample[0] - lowest] -= 1  // The rest is about the replays alone.
  replays = sample[1..]
  outside = replays.size / 40
  @scored.push(
    (
      actual_score,
      Comparison {
        actual: sample[0],
        expected: F64(replays.sum()) / F64(replays.size),
        low: lowest + value_at(histogram, outside),
        high: lowest + value_at(histogram, replays.size - 1 - outside),
        alone,
        adjusted: alone,
      },
    )
  )
}

fn Findings.join(edit self, take later: Findings) {
  for run, edit score in @oddest { score = max(score, later.oddest[run]) }
  @scored.extend(later.scored)
}

// Returns the value that would be at this position if they were sorted.
fn value_at(histogram: [Int], position: Int) -> Int {
  var below = 0
  for value, times in histogram {
    below += times
    if below > position { return value }
  }

  panic("the position is within the histogram")
}

// Scores each value, so that an odder one scores higher, in a way that suits common and rare types
// of case alike. A value is odder if fewer runs are as far out on its side. With hundreds of
// comparisons, many runs are the farthest out in one, so a tie goes to the value that's more
// standard deviations from the mean.
fn oddness_of(histogram: [Int]) -> List<Int> {
  runs = histogram.sum()
  var sum = 0.0, squares = 0.0
  for value, times in histogram { sum += F64(times) * F64(value) }
  mean = sum / F64(runs)
  for value, times in histogram { squares += F64(times) * (F64(value) - mean).powi(2) }
  deviation = (squares / F64(runs)).sqrt()

  var scores = List<Int>(), below = 0
  for value, times in histogram {
    as_far_out = min(below + times, runs - below)
    distance = if histogram.size == 1 { 0.0 } else { (F64(value) - mean).abs() / deviation }
    thousandths = (1000.0 * distance).to_int(0, tie_range - 1) else panic("see tie_range")
    scores.push(thousandths - as_far_out * tie_range)
    below += times
  }

  scores
}

// None of n numbers is more than sqrt(n) deviations from their mean, and there are at most 2^32
// runs.
const tie_range = 1000 << 17
