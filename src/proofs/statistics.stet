part of statistics

proof fn oddest_of_both(first: [Sample], second: [Sample], end: Int, runs: Int) {
  require 0 <= end <= second.size
  decreases end
  claim every run in 0..runs {
    oddest_of(first + second, first.size + end, run)
      == max(oddest_of(first, first.size, run), oddest_of(second, end, run))
  }

  if end > 0 { oddest_of_both(first, second, end - 1, runs) }
}

spec fn is_among_highest(scores: [Int], own: Int, most: Int) -> Bool {
  scores.count(other => other >= own) <= most
}

// Where the lowest of those is among the first `end`, or -1.
spec fn last_of_highest(scores: [Int], most: Int, end: Int) -> Int {
  require 0 <= end <= scores.size
  claim result == -1 or (0 <= result < end and is_among_highest(scores, scores[result], most))
  claim every i in 0..end {
    if is_among_highest(scores, scores[i], most) { result >= 0 and scores[result] <= scores[i] }
  }

  if end == 0 { return -1 }
  (best, last) = (last_of_highest(scores, most, end - 1), end - 1)
  is_lower = best == -1 or scores[last] < scores[best]
  if is_among_highest(scores, scores[last], most) and is_lower { last } else { best }
}

proof fn few_are_highest(scores: [Int], most: Int) {
  require most >= 0
  claim scores.count(own => is_among_highest(scores, own, most)) <= most

  at = last_of_highest(scores, most, scores.size)
  if at >= 0 {
    lowest = scores[at]
    prove is_among_highest(scores, lowest, most)
    prove every own in scores {
      if is_among_highest(scores, own, most) { own >= lowest }
    }

    prove scores.count(own => is_among_highest(scores, own, most))
      <= scores.count(other => other >= lowest)
  }
}

proof fn swap_keeps_scores(sample: Sample, run: Int) {
  claim every count: u32 { score(swapped(sample, run), count) == score(sample, count) }
}

proof fn swap_moves_oddest(samples: [Sample], runs: Int, run: Int, end: Int) {
  require 0 <= run < runs, 0 <= end <= samples.size, every sample in samples { sample.size == runs }
  decreases end
  claim every at in 0..runs {
    oddest_of(with_actual(samples, run), end, at)
      == oddest_of(samples, end, if at == 0 { run } else if at == run { 0 } else { at })
  }

  claim every i in 0..end {
    score(samples[i], samples[i][run]) <= oddest_of(samples, end, run)
  }

  if end > 0 {
    swap_moves_oddest(samples, runs, run, end - 1)
    swap_keeps_scores(samples[end - 1], run)
  }
}

proof fn accused_run_is_among_oddest(samples: [Sample], runs: Int, most: Int, run: Int) {
  require 0 <= run < runs, every sample in samples { sample.size == runs }

  spec (oddest, moved) = (oddest_by_run(samples, runs), with_actual(samples, run))
  claim if is_accused(moved, runs, most) { is_among_highest(oddest, oddest[run], most) }

  swap_moves_oddest(samples, runs, run, samples.size)
  prove oddest_by_run(moved, runs)
    == oddest.with_item_at(0, oddest[run]).with_item_at(run, oddest[0])
  prove every i in 0..samples.size {
    as_odd_in_any(moved, runs, score(moved[i], moved[i][0]))
      >= oddest.count(other => other >= oddest[run])
  } by {
    swap_keeps_scores(samples[i], run)
  }
}
