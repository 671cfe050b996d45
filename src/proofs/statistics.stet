part of statistics

spec fn is_scored(sample: Sample, actual_score: Int, comparison: Comparison) -> Bool {
  actual_score == score(sample, sample[0])
    and comparison.actual == sample[0]
    and comparison.alone.runs == sample.size
    and comparison.alone.as_odd == as_odd_alone(sample, actual_score)
}

spec fn as_odd_below(sample: [u32], least: Int, end: Int) -> Int {
  sample.count(count => count < end and score(sample, count) >= least)
}

proof fn one_more_value(sample: [u32], least: Int, value: Int) {
  spec times = sample.count(count => count == value)
  claim as_odd_below(sample, least, value + 1)
    == as_odd_below(sample, least, value) + if score(sample, value) >= least { times } else { 0 }
}

proof fn oddest_of_both(first: [Sample], second: [Sample], end: Int, runs: Int) {
  require 0 <= end <= second.size
  decreases end
  claim every run in 0..runs {
    oddest_of(first + second, first.size + end, run)
      == max(oddest_of(first, first.size, run), oddest_of(second, end, run))
  }

  if end == 0 {
    later_samples_dont_matter(first, second, first.size, runs)
  } else {
    oddest_of_both(first, second, end - 1, runs)
  }
}

proof fn later_samples_dont_matter(first: [Sample], second: [Sample], end: Int, runs: Int) {
  require 0 <= end <= first.size
  decreases end
  claim every run in 0..runs {
    oddest_of(first + second, end, run) == oddest_of(first, end, run)
  }

  if end > 0 { later_samples_dont_matter(first, second, end - 1, runs) }
}
