// What one sample shows by itself, before it's compared with any other. A *run* is the actual year
// or a replay.
part proofs/profile

import ./chance { Chance }

// One count in every run. The actual year's comes first.
pub type Sample = List<u32> where it.size >= 2

pub data Profile {
  summary: Summary,
  alone: Chance,  // of so odd a count in this sample
  lowest: u32,
  histogram: List<Int>,  // how many runs have each count, from `lowest` to the highest
  ratings: Ratings,      // of those same counts
}

// The actual count, beside the replays'.
pub data Summary { actual: Int, expected: F64, low: Int, high: Int, is_beyond_replays: Bool }

// How odd each value of a histogram is, and how far from the mean.
pub data Ratings { scores: List<Int>, distances: List<Distance> }

// A number of standard deviations, in trillionths and rounded down.
pub type Distance = Int where 0 <= it <= max_distance

const max_distance = 1_000_000_000 * tie_range

pub fn Profile.of(sample: Sample) -> Profile {
  claim result.is_of(sample)

  (lowest, histogram) = count_values(sample)
  ratings = ratings_of(histogram) else panic("every value is rated")
  prove are_ratings_of(sample, ratings)
  alone = chance_alone(sample, lowest, histogram, ratings.scores)
  Profile { summary: summarize(sample, lowest, histogram), alone, lowest, histogram, ratings }
}

pub inline fn Profile.score_of(self, count: Int) -> Int { @ratings.scores[count - @lowest] }

pub fn Profile.distance_of(self, count: Int) -> Distance? {
  @ratings.distances.get(count - @lowest)
}

pub fn Profile.runs_with(self, count: Int) -> Int { @histogram[count - @lowest] }

// Returns the lowest count, and the histogram that starts there.
fn count_values(sample: Sample) -> (u32, List<Int>) {
  claim result.0 == lowest_of(sample) and result.1 == histogram_of(sample)

  lowest = sample.min() else panic("a sample isn't empty")
  highest = sample.max() else panic("a sample isn't empty")
  var histogram = List.filled(Int(highest - lowest) + 1, 0)
  for run, count in sample {
    invariant every value, times in histogram {
      times == sample[..run].count(other => other == lowest + value)
    }

    histogram[count - lowest] += 1
  }

  (lowest, histogram)
}

fn chance_alone(sample: Sample, lowest: u32, histogram: [Int], scores: [Int]) -> Chance {
  proved require lowest == lowest_of(sample), histogram == histogram_of(sample)
  proved require are_scores_of(sample, scores)
  claim result.runs == sample.size
    and result.as_odd == as_odd_alone(sample, score(sample, sample[0]))

  actual_score = scores[sample[0] - lowest]
  var as_odd = 0
  for value, times in histogram {
    invariant as_odd == as_odd_below(sample, actual_score, lowest + value)

    if scores[value] >= actual_score { as_odd += times }
  }

  Chance { as_odd, runs: sample.size }
}

fn summarize(sample: Sample, lowest: u32, histogram: [Int]) -> Summary {
  claim result.actual == sample[0] and result.is_beyond_replays == not is_among_replays(sample)

  (actual, replays) = (sample[0], sample[1..])
  var of_replays = copy histogram
  of_replays[actual - lowest] -= 1
  outside = replays.size / 40
  Summary {
    actual,
    expected: F64(replays.sum()) / F64(replays.size),
    low: lowest + value_at(of_replays, outside),
    high: lowest + value_at(of_replays, replays.size - 1 - outside),
    is_beyond_replays: replays.all(count => count < actual) or replays.all(count => count > actual),
  }
}

// Returns the value that would be at this position if they were sorted.
fn value_at(histogram: [Int], position: Int) -> Int {
  var below = 0
  for value, times in histogram {
    below += times
    if below > position { return value }
  }

  panic("the position is within the histogram")
}

// It never returns none. The result is optional so that spec functions can call it, without a proof
// that the floats in it behave.
fn ratings_of(histogram: [Int]) -> Ratings? {
  claim result is some(ratings)
    and are_ranked(histogram, ratings.scores)
    and ratings.distances.size == histogram.size

  deviations = deviations_of(histogram)
  Ratings {
    scores: scores_of(histogram, deviations),
    distances: deviations.map(
      it => (1e12 * it).to_int(0, max_distance) else panic("see tie_range")
    ),
  }
}

// Scores each value, so that an odder one scores higher, in a way that suits common and rare types
// of case alike. A value is odder if fewer runs are as far out on its side. With hundreds of
// comparisons, many runs are the farthest out in one, so a tie goes to the value that's more
// standard deviations from the mean.
fn scores_of(histogram: [Int], deviations: [F64]) -> List<Int> {
  claim are_ranked(histogram, result)

  runs = histogram.sum()
  var scores = List<Int>(), below = 0
  for value, times in histogram {
    invariant scores.size == value and below == histogram[..value].sum()
    invariant every done in 0..value {
      0 <= scores[done] + runs_as_far_out(histogram, done) * tie_range < tie_range
    }

    as_far_out = min(below + times, runs - below)
    thousandths = (1000.0 * deviations[value]).to_int(0, tie_range - 1) else panic("see tie_range")
    scores.push(thousandths - as_far_out * tie_range)
    below += times
  }

  scores
}

// Returns how many standard deviations each value is from the mean of all the runs.
fn deviations_of(histogram: [Int]) -> List<F64> {
  claim result.size == histogram.size

  runs = histogram.sum()
  var sum = 0.0, squares = 0.0
  for value, times in histogram { sum += F64(times) * F64(value) }
  mean = sum / F64(runs)
  for value, times in histogram { squares += F64(times) * (F64(value) - mean).powi(2) }
  deviation = (squares / F64(runs)).sqrt()

  List.filled_by(histogram.size, value => {
    if histogram.size == 1 { 0.0 } else { (F64(value) - mean).abs() / deviation }
  })
}

// None of n numbers is more than sqrt(n) deviations from their mean, and there are at most 2^32
// runs.
pub const tie_range = 1000 << 17

pub spec fn Profile.is_of(self, sample: Sample) -> Bool {
  @summary.actual == sample[0]
    and @summary.is_beyond_replays == not is_among_replays(sample)
    and @alone.runs == sample.size
    and @alone.as_odd == as_odd_alone(sample, score(sample, sample[0]))
    and @lowest == lowest_of(sample)
    and @histogram == histogram_of(sample)
    and are_ratings_of(sample, @ratings)
}

// A value always scores higher than one that more runs are as far out as.
spec fn are_ranked(histogram: [Int], scores: [Int]) -> Bool {
  scores.size == histogram.size and every one in 0..scores.size {
    every other in 0..scores.size {
      if runs_as_far_out(histogram, one) < runs_as_far_out(histogram, other) {
        scores[one] > scores[other]
      }
    }
  }
}

// How many runs have this value, or one that's farther out on its side.
spec fn runs_as_far_out(histogram: [Int], value: Int) -> Int {
  require 0 <= value < histogram.size

  min(histogram[..value + 1].sum(), histogram.sum() - histogram[..value].sum())
}

// Some replay's count is as high as the actual one, and some replay's is as low.
pub spec fn is_among_replays(sample: Sample) -> Bool {
  (any run in 1..sample.size { sample[run] >= sample[0] })
    and any run in 1..sample.size { sample[run] <= sample[0] }
}

// How many runs score at least this much in one sample.
pub spec fn as_odd_alone(sample: [u32], least: Int) -> Int {
  sample.count(count => score(sample, count) >= least)
}

// A count's score depends only on how often each count comes up, and not on which run is actual.
pub spec fn score(sample: [u32], count: Int) -> Int {
  opaque
  if sample.size > 1 << 48 { return 0 }
  ratings_of(histogram_of(sample))?.scores.get(count - lowest_of(sample)) else 0
}

pub spec fn distance(sample: [u32], count: Int) -> Int {
  opaque
  if sample.size > 1 << 48 { return 0 }
  ratings_of(histogram_of(sample))?.distances.get(count - lowest_of(sample)) else 0
}

spec fn lowest_of(sample: [u32]) -> Int { sample.min() else 0 }

spec fn histogram_of(sample: [u32]) -> [Int] {
  spec lowest = lowest_of(sample)
  claim result.size == (sample.max() else 0) + 1 - lowest
  claim every value, times in result { times == sample.count(count => count == lowest + value) }

  range_list(lowest_of(sample), (sample.max() else 0) + 1)
    .map(value => sample.count(count => count == value))
}
