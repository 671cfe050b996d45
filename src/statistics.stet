// Says how unusual each actual count is among the replays, allowing for how many are compared. This
// is Westfall and Young's single-step method.
//
// A *run* is the actual year or a replay. If the court is honest, the actual year is just one more
// run, and is as likely as any other to have the oddest count. That only gives an exact level if
// all runs are scored alike, so `profile.scores_of` mustn't know which is the actual one.
//
// A count that's common among equal samples is then cleared, in common_counts.stet.
part common_counts, proofs/common_counts, proofs/statistics

import parallel
import ./chance { Chance, Level }
import ./profile {
  Distance, Profile, Sample, Summary, as_odd_alone, distance, is_among_replays, score,
}

pub data Comparison {
  actual: Int,
  expected: F64,  // the replays' mean
  low: Int,       // at least 95% of the replays are from `low` to `high`
  high: Int,
  alone: Chance,            // of so odd a count here
  adjusted: Chance,         // of so odd a count in any comparison, or of this count if it's common
  is_beyond_replays: Bool,  // it's above them all, or below
}

// With this many replays, a count that's beyond them all is always within the level. It can only be
// outscored by a run that's beyond all the others too, and each comparison has two such at most.
pub fn enough_replays(comparisons: Size, level: Level) -> Int {
  (2 * comparisons * 10_000).ceil_div(level.units)
}

// `samples` is what was compared, for proofs.
pub data Compared { comparisons: List<Comparison>, samples: ProofOnly<List<Sample>> }

// The samples are scored in this many parts, side by side.
const parts = 8

// Compares `count` samples, each of `runs` runs. They're asked for as they're needed, since all of
// them together would be large.
pub fn compare(
  count: Size,
  runs: Size,
  level: Level,
  sample_at: pure fn(Size) -> Sample,
) -> Compared {
  claim result.samples.size == count and result.comparisons.size == count
  claim every i in 0..count { result.samples[i] == sample_at(i) }
  claim every i, comparison in result.comparisons {
    has_p_values(comparison, result.samples, i, runs, level)
  }

  by_part = parallel.filled_by(parts, part => {
    Findings.of(count * part / parts, count * (part + 1) / parts, runs, sample_at)
  })

  var found = Findings.new(runs)
  for part, later in by_part {
    invariant found.oddest.size == runs and found.samples.size == count * part / parts

    found.join(later)
  }

  Compared { comparisons: found.comparisons(level, sample_at), samples: found.samples }
}

// `oddest` is each run's highest score so far. `profiles` has one for each of `samples`.
type Findings {
  oddest: List<Int>,
  profiles: List<Profile> = [],
  samples: ProofOnly<List<Sample>> = proof_only([]),
}
  claim @profiles.size == @samples.size
  claim every i, sample in @samples { sample.size == @oddest.size and @profiles[i].is_of(sample) }
  claim every run, highest in @oddest { highest == oddest_of(@samples, @samples.size, run) }

fn Findings.new(runs: Size) -> Findings { Findings { oddest: List.filled(runs, Int.min_value()) } }

fn Findings.of(start: Size, end: Size, runs: Size, sample_at: pure fn(Size) -> Sample) -> Findings {
  require start <= end
  claim result.oddest.size == runs and result.samples.size == end - start
  claim every i in start..end { result.samples[i - start] == sample_at(i) }

  var findings = Findings.new(runs)
  for i in start..end {
    invariant findings.oddest.size == runs and findings.samples.size == i - start

    findings.add(sample_at(i))
  }

  findings
}

fn Findings.comparisons(
  self,
  level: Level,
  sample_at: pure fn(Size) -> Sample,
) -> List<Comparison> {
  proved require every i, sample in @samples { sample == sample_at(i) }
  claim result.size == @samples.size
  claim every i, comparison in result { has_p_values(comparison, @samples, i, @oddest.size, level) }

  in_any = @chances_in_any()
  is_suspect = List.filled_by(in_any.size, i => {
    in_any[i].is_within(level) and not @profiles[i].summary.is_beyond_replays
  })

  common = @common_counts(is_suspect, level, sample_at)
  List.filled_by(in_any.size, i => Comparison.of(@profiles[i], adjusted: common[i] else in_any[i]))
}

// Returns, for each sample, the chance that some sample has a count as odd as its actual one.
fn Findings.chances_in_any(self) -> List<Chance> {
  claim result.size == @samples.size and every i, sample in @samples {
    result[i].runs == @oddest.size
      and result[i].as_odd == as_odd_in_any(@samples, @oddest.size, score(sample, sample[0]))
  }

  var oddest = copy @oddest
  oddest.sort_by_int(highest => highest)
  @profiles.map(own => Chance {
    as_odd: count_from(oddest, own.score_of(own.summary.actual)),
    runs: oddest.size,
  })
}

fn Comparison.of(own: Profile, adjusted: Chance) -> Comparison {
  Summary { actual, expected, low, high, is_beyond_replays } = own.summary
  Comparison { actual, expected, low, high, alone: own.alone, adjusted, is_beyond_replays }
}

fn count_from(sorted: [Int], least: Int) -> Int {
  proved require sorted.is_sorted()
  claim result == sorted.count(other => other >= least)

  below = sorted.partition_point(other => other < least)
  sorted.size - below
}

fn Findings.add(edit self, sample: Sample) {
  require sample.size == @oddest.size
  claim @samples == old @samples + [sample] and @oddest.size == old @oddest.size

  added = Profile.of(sample)
  for run, edit best in @oddest { best = max(best, added.score_of(sample[run])) }
  @samples = proof_only(@samples + [sample])
  @profiles.push(added)
}

fn Findings.join(edit self, later: Findings) {
  require later.oddest.size == @oddest.size
  claim @samples == old @samples + later.samples and @oddest.size == old @oddest.size

  for run, edit best in @oddest { best = max(best, later.oddest[run]) }
  proof oddest_of_both(@samples, later.samples, later.samples.size, @oddest.size)
  @samples = proof_only(@samples + later.samples)
  @profiles.extend(later.profiles)
}

// What the p-values of the sample at `i` count.
pub spec fn has_p_values(
  comparison: Comparison,
  samples: [Sample],
  i: Int,
  runs: Int,
  level: Level,
) -> Bool {
  sample = samples.get(i) else return false
  is_scored(sample, comparison)
    and comparison.alone.runs == runs
    and comparison.adjusted.runs == runs
    and comparison.adjusted.as_odd == as_odd_after_all(samples, runs, sample, level)
}

spec fn is_scored(sample: Sample, comparison: Comparison) -> Bool {
  comparison.actual == sample[0]
    and comparison.is_beyond_replays == not is_among_replays(sample)
    and comparison.alone.runs == sample.size
    and comparison.alone.as_odd == as_odd_alone(sample, score(sample, sample[0]))
}

// The adjusted p-value counts the runs that are as odd in any sample. But if those are within the
// level and the runs that are alike aren't, it counts these, unless it's beyond every replay.
spec fn as_odd_after_all(samples: [Sample], runs: Int, sample: Sample, level: Level) -> Int {
  opaque
  as_odd = as_odd_in_any(samples, runs, score(sample, sample[0]))
  alike = runs_alike(samples, runs, sample[0], distance(sample, sample[0]))
  is_cleared = is_among_replays(sample) and as_odd * 10_000 <= level.units * runs < alike * 10_000
  if is_cleared { alike } else { as_odd }
}

// How many runs have this very count in some sample, at least 95% as far from that sample's mean.
spec fn runs_alike(samples: [Sample], runs: Int, count: Int, own: Int) -> Int {
  opaque
  range_list(0, runs).count(run => is_alike(samples, 0, samples.size, run, count, own))
}

spec fn is_alike(samples: [Sample], start: Int, end: Int, run: Int, count: Int, own: Int) -> Bool {
  any i in max(start, 0)..min(end, samples.size) {
    0 <= run < samples[i].size
      and samples[i][run] == count
      and 100 * (distance(samples[i], count) + 1) >= 95 * own
  }
}

// How many runs score at least this much in any sample.
spec fn as_odd_in_any(samples: [Sample], runs: Int, least: Int) -> Int {
  oddest_by_run(samples, runs).count(highest => highest >= least)
}

spec fn oddest_by_run(samples: [Sample], runs: Int) -> [Int] {
  claim result.size == max(runs, 0)
  claim every run in 0..runs { result[run] == oddest_of(samples, samples.size, run) }

  range_list(0, runs).map(run => oddest_of(samples, samples.size, run))
}

// A run's highest score in the first `end` samples.
spec fn oddest_of(samples: [Sample], end: Int, run: Int) -> Int {
  claim result >= Int.min_value()

  if end <= 0 or end > samples.size { return Int.min_value() }
  sample = samples[end - 1]
  max(oddest_of(samples, end - 1, run), score(sample, sample.get(run) else 0))
}

// A court is accused if any of its adjusted p-values is within the level. `most` is the level's
// share of the runs.
spec fn is_accused(samples: [Sample], runs: Int, most: Int) -> Bool {
  any sample in samples {
    as_odd_in_any(samples, runs, score(sample, sample[0])) <= most
  }
}

// The same samples, if this run had been the actual year.
spec fn with_actual(samples: [Sample], run: Int) -> [Sample] {
  claim result.size == samples.size
  claim every i in 0..samples.size { result[i] == swapped(samples[i], run) }

  samples.map(sample => swapped(sample, run))
}

spec fn swapped(sample: Sample, run: Int) -> Sample {
  if not (0 <= run < sample.size) { return sample }
  sample.with_item_at(0, sample[run]).with_item_at(run, sample[0])
}

// An honest court is rarely accused. If it's honest, any run is as likely to be the actual year as
// any other. And however many samples there are, no more than `most` of the runs would be accused.
pub proof fn few_runs_would_be_accused(samples: [Sample], runs: Int, most: Int) {
  require most >= 0, every sample in samples { sample.size == runs }
  claim range_list(0, runs).count(run => is_accused(with_actual(samples, run), runs, most)) <= most

  oddest = oddest_by_run(samples, runs)
  prove every run in 0..runs {
    if is_accused(with_actual(samples, run), runs, most) {
      is_among_highest(oddest, oddest[run], most)
    }
  } by {
    accused_run_is_among_oddest(samples, runs, most, run)
  }

  few_are_highest(oddest, most)
}

// That's the test that the audit makes.
pub proof fn unusual_means_accused(
  comparison: Comparison,
  samples: [Sample],
  i: Int,
  runs: Int,
  level: Level,
) {
  require has_p_values(comparison, samples, i, runs, level), runs >= 0
  require comparison.adjusted.as_odd * 10_000 <= level.units * comparison.adjusted.runs
  claim is_accused(samples, runs, level.units * runs / 10_000)
}
