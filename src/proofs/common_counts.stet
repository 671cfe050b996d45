part of statistics

// It's the runs that are alike, if the sample is a suspect and they're over the level.
spec fn is_common_count(
  found: Chance?,
  samples: [Sample],
  i: Int,
  runs: Int,
  is_suspect: Bool,
  level: Level,
) -> Bool {
  sample = samples.get(i) else return false
  alike = runs_alike(samples, runs, sample[0], distance(sample, sample[0]))
  if is_suspect and alike * 10_000 > level.units * runs {
    found is some(chance) and chance.as_odd == alike and chance.runs == runs
  } else {
    found is none
  }
}

// How many runs are alike in the first `end` samples.
spec fn alike_before(samples: [Sample], end: Int, runs: Int, count: Int, own: Int) -> Int {
  range_list(0, runs).count(run => is_alike(samples, 0, end, run, count, own))
}

proof fn one_more_sample(samples: [Sample], i: Int, runs: Int, count: Int, own: Int) {
  require 0 <= i < samples.size, 0 <= runs <= samples[i].size
  decreases runs

  spec is_far = 100 * (distance(samples[i], count) + 1) >= 95 * own
  spec times = if is_far { samples[i][..runs].count(other => other == count) } else { 0 }
  claim alike_before(samples, i + 1, runs, count, own)
    <= alike_before(samples, i, runs, count, own) + times

  if runs > 0 { one_more_sample(samples, i, runs - 1, count, own) }
}

// They tell which runs are alike in the samples from `start` to `end`, for any distance from
// `least`.
spec fn are_farthest(
  farthest: [Distance?],
  samples: [Sample],
  start: Int,
  end: Int,
  count: Int,
  least: Int,
) -> Bool {
  every run, best in farthest {
    every own: Distance {
      own < least or is_nearly_as_far(best, own) == is_alike(samples, start, end, run, count, own)
    }
  }
}
