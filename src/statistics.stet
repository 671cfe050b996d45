// Says how unusual each actual count is among the replays, allowing for how many are compared. This
// is Westfall and Young's single-step method.
//
// A *run* is the actual year or a replay. If the court is honest, the actual year is just one more
// run, and is as likely as any other to have the oddest count. That only gives an exact level if
// all runs are scored alike, so `profile.scores_of` mustn't know which is the actual one.
//
// Among equal samples, the replays' luck decides in which of them a rare count is rarest, and so
// scores highest. So `clear_common` takes a second look before a count is called unusual. It only
// ever clears one, which keeps the level.
part proofs/statistics

import parallel
import ./chance { Chance, Level }
import ./profile {
  Distance, Profile, Sample, Summary, as_odd_alone, distance, is_among_replays, score,
}

pub data Comparison {
  actual: Int,
  expected: F64,  // the replays' mean
  low: Int,       // at least 95% of the replays are from `low` to `high`
  high: Int,
  alone: Chance,            // of so odd a count here
  adjusted: Chance,         // of so odd a count in any comparison, or of this count if it's common
  is_beyond_replays: Bool,  // it's above them all, or below
}

// With this many replays, a count that's beyond them all is always within the level. It can only be
// outscored by a run that's beyond all the others too, and each comparison has two such at most.
pub fn enough_replays(comparisons: Size, level: Level) -> Int {
  (2 * comparisons * 10_000).ceil_div(level.units)
}

// `samples` is what was compared, for proofs.
pub data Compared { comparisons: List<Comparison>, samples: ProofOnly<List<Sample>> }

// The samples are scored in this many parts, side by side.
const parts = 8

// Compares `count` samples, each of `runs` runs. They're asked for as they're needed, since all of
// them together would be large.
pub fn compare(
  count: Size,
  runs: Size,
  level: Level,
  sample_at: pure fn(Size) -> Sample,
) -> Compared {
  claim result.samples.size == count and result.comparisons.size == count
  claim every i in 0..count { result.samples[i] == sample_at(i) }
  claim every i, comparison in result.comparisons {
    has_p_values(comparison, result.samples, i, runs, level)
  }

  by_part = parallel.filled_by(parts, part => {
    Findings.of(count * part / parts, count * (part + 1) / parts, runs, sample_at)
  })

  var found = Findings.new(runs)
  for part, later in by_part {
    invariant found.oddest.size == runs and found.samples.size == count * part / parts

    found.join(later)
  }

  Compared { comparisons: found.comparisons(level, sample_at), samples: found.samples }
}

// `oddest` is each run's highest score so far. `profiles` has one for each of `samples`.
type Findings {
  oddest: List<Int>,
  profiles: List<Profile> = [],
  samples: ProofOnly<List<Sample>> = proof_only([]),
}
  claim @profiles.size == @samples.size
  claim every i, sample in @samples { sample.size == @oddest.size and @profiles[i].is_of(sample) }
  claim every run, highest in @oddest { highest == oddest_of(@samples, @samples.size, run) }

// At least 95% as far. The extra trillionth keeps exactly 95% from being lost to the rounding.
fn is_nearly_as_far(one: Distance?, other: Distance) -> Bool {
  one is some(distance) and 20 * (distance + 1) >= 19 * other
}

fn Findings.new(runs: Size) -> Findings { Findings { oddest: List.filled(runs, Int.min_value()) } }

fn Findings.of(start: Size, end: Size, runs: Size, sample_at: pure fn(Size) -> Sample) -> Findings {
  require start <= end
  claim result.oddest.size == runs and result.samples.size == end - start
  claim every i in start..end { result.samples[i - start] == sample_at(i) }

  var findings = Findings.new(runs)
  for i in start..end {
    invariant findings.oddest.size == runs and findings.samples.size == i - start

    findings.add(sample_at(i))
  }

  findings
}

fn Findings.adjusted(self) -> List<Comparison> {
  claim result.size == @samples.size
  claim every i, comparison in result { is_adjusted(comparison, @samples, i, @oddest.size) }

  runs = @oddest.size
  var oddest = copy @oddest
  oddest.sort_by_int(highest => highest)
  @profiles.map(own => {
    as_odd = count_from(oddest, own.score_of(own.summary.actual))
    Comparison.of(own, Chance { as_odd, runs })
  })
}

fn Comparison.of(own: Profile, adjusted: Chance) -> Comparison {
  Summary { actual, expected, low, high, is_beyond_replays } = own.summary
  Comparison { actual, expected, low, high, alone: own.alone, adjusted, is_beyond_replays }
}

// Returns the adjusted comparisons, with the common counts cleared. The samples have to be read
// again for that, so all the comparisons that have one count are taken together.
fn Findings.comparisons(
  self,
  level: Level,
  sample_at: pure fn(Size) -> Sample,
) -> List<Comparison> {
  spec runs = @oddest.size
  proved require every i, sample in @samples { sample == sample_at(i) }
  claim result.size == @samples.size
  claim every i, comparison in result { has_p_values(comparison, @samples, i, runs, level) }

  var comparisons = @adjusted(), done = Set<Int>()
  for at in 0..@profiles.size {
    invariant comparisons.size == @samples.size and every i, comparison in comparisons {
      if done.has(comparison.actual) {
        has_p_values(comparison, @samples, i, runs, level)
      } else {
        is_adjusted(comparison, @samples, i, runs) and (i >= at or not comparison.is_suspect(level))
      }
    }

    count = comparisons[at].actual
    if comparisons[at].is_suspect(level) and not done.has(count) {
      @clear_common(edit comparisons, count, level, sample_at)
      done.add(count)
    }
  }

  comparisons
}

fn Comparison.is_suspect(self, level: Level) -> Bool {
  @adjusted.is_within(level) and not @is_beyond_replays
}

// Clears a suspect that has this count if more than the level's share of the runs are *alike*: they
// have that count in some sample, nearly as far from its mean.
fn Findings.clear_common(
  self,
  edit comparisons: [Comparison],
  count: Int,
  level: Level,
  sample_at: pure fn(Size) -> Sample,
) {
  spec runs = @oddest.size
  proved require every i, sample in @samples { sample == sample_at(i) }
  proved require comparisons.size == @samples.size and every i, comparison in comparisons {
    comparison.actual != count or is_adjusted(comparison, @samples, i, runs)
  }

  claim every i, comparison in comparisons {
    before = (old comparisons)[i]
    comparison.actual == before.actual
      and if before.actual == count {
        has_p_values(comparison, @samples, i, runs, level)
      } else {
        identical(comparison, before)
      }
  }

  distances = List<Distance?>.filled_by(comparisons.size, i => {
    if comparisons[i].actual != count or not comparisons[i].is_suspect(level) { return none }
    own = @profiles[i].distance_of(count) else panic("a sample has its own count")
    if @alike_at_most(count, own).is_within(level) { none } else { own }
  })

  least = distances.filter_map(own => own).min() else return
  farthest = @farthest_with(count, least, sample_at)
  for i, edit comparison in comparisons {
    own = distances[i] else continue
    as_odd = farthest.count(other => is_nearly_as_far(other, own))
    alike = Chance { as_odd, runs: farthest.size }
    if not alike.is_within(level) { comparison.adjusted = alike }
  }
}

// This counts a run once for each sample in which it's alike, and so needn't read the samples. That
// settles most suspects.
fn Findings.alike_at_most(self, count: Int, own: Distance) -> Chance {
  spec runs = @oddest.size
  claim result.runs == runs and result.as_odd >= runs_alike(@samples, runs, count, own)

  var as_odd = 0
  for i, other in @profiles {
    invariant as_odd >= alike_before(@samples, i, runs, count, own)

    proof one_more_sample(@samples, i, runs, count, own)
    if is_nearly_as_far(other.distance_of(count), own) { as_odd += other.runs_with(count) }
  }

  Chance { as_odd, runs: @oddest.size }
}

// For each run, returns the farthest that `count` is from the mean of any sample in which that run
// has it. A sample is left out if that's not nearly as far as `least`.
fn Findings.farthest_with(
  self,
  count: Int,
  least: Distance,
  sample_at: pure fn(Size) -> Sample,
) -> List<Distance?> {
  proved require every i, sample in @samples { sample == sample_at(i) }
  claim result.size == @oddest.size
    and are_farthest(result, @samples, 0, @samples.size, count, least)

  size = @profiles.size
  by_part = parallel.filled_by(parts, part => {
    @farthest_in(size * part / parts, size * (part + 1) / parts, count, least, sample_at)
  })

  var farthest = List<Distance?>.filled(@oddest.size, none)
  for part, later in by_part {
    invariant are_farthest(farthest, @samples, 0, size * part / parts, count, least)

    for run, edit best in farthest {
      if later[run] is some(distance) { best = max(best else 0, distance) }
    }
  }

  farthest
}

// The same, for some of the samples.
fn Findings.farthest_in(
  self,
  start: Size,
  end: Size,
  count: Int,
  least: Distance,
  sample_at: pure fn(Size) -> Sample,
) -> List<Distance?> {
  require start <= end <= @profiles.size
  proved require every i, sample in @samples { sample == sample_at(i) }
  claim result.size == @oddest.size and are_farthest(result, @samples, start, end, count, least)

  var farthest = List<Distance?>.filled(@oddest.size, none)
  for i in start..end {
    distance = @profiles[i].distance_of(count) else continue
    if not is_nearly_as_far(distance, least) { continue }
    sample = sample_at(i)
    for run, edit best in farthest {
      if sample[run] == count { best = max(best else 0, distance) }
    }
  }

  farthest
}

fn count_from(sorted: [Int], least: Int) -> Int {
  proved require sorted.is_sorted()
  claim result == sorted.count(other => other >= least)

  below = sorted.partition_point(other => other < least)
  sorted.size - below
}

fn Findings.add(edit self, sample: Sample) {
  require sample.size == @oddest.size
  claim @samples == old @samples + [sample] and @oddest.size == old @oddest.size

  added = Profile.of(sample)
  for run, edit best in @oddest { best = max(best, added.score_of(sample[run])) }
  proof oddest_of_both(@samples, [sample], 1, @oddest.size)
  @samples = proof_only(@samples + [sample])
  @profiles.push(added)
}

fn Findings.join(edit self, later: Findings) {
  require later.oddest.size == @oddest.size
  claim @samples == old @samples + later.samples and @oddest.size == old @oddest.size

  for run, edit best in @oddest { best = max(best, later.oddest[run]) }
  proof oddest_of_both(@samples, later.samples, later.samples.size, @oddest.size)
  @samples = proof_only(@samples + later.samples)
  @profiles.extend(later.profiles)
}

// What the p-values of the sample at `i` count.
pub spec fn has_p_values(
  comparison: Comparison,
  samples: [Sample],
  i: Int,
  runs: Int,
  level: Level,
) -> Bool {
  sample = samples.get(i) else return false
  is_scored(sample, comparison)
    and comparison.alone.runs == runs
    and comparison.adjusted.runs == runs
    and comparison.adjusted.as_odd == as_odd_after_all(samples, runs, sample, level)
}

spec fn is_scored(sample: Sample, comparison: Comparison) -> Bool {
  comparison.actual == sample[0]
    and comparison.is_beyond_replays == not is_among_replays(sample)
    and comparison.alone.runs == sample.size
    and comparison.alone.as_odd == as_odd_alone(sample, score(sample, sample[0]))
}

// The adjusted p-value counts the runs that are as odd in any sample. But if those are within the
// level and the runs that are alike aren't, it counts these, unless it's beyond every replay.
spec fn as_odd_after_all(samples: [Sample], runs: Int, sample: Sample, level: Level) -> Int {
  opaque
  as_odd = as_odd_in_any(samples, runs, score(sample, sample[0]))
  alike = runs_alike(samples, runs, sample[0], distance(sample, sample[0]))
  is_cleared = is_among_replays(sample) and as_odd * 10_000 <= level.units * runs < alike * 10_000
  if is_cleared { alike } else { as_odd }
}

// How many runs have this very count in some sample, at least 95% as far from that sample's mean.
spec fn runs_alike(samples: [Sample], runs: Int, count: Int, own: Int) -> Int {
  opaque
  range_list(0, runs).count(run => is_alike(samples, 0, samples.size, run, count, own))
}

spec fn is_alike(samples: [Sample], start: Int, end: Int, run: Int, count: Int, own: Int) -> Bool {
  any i in max(start, 0)..min(end, samples.size) {
    0 <= run < samples[i].size
      and samples[i][run] == count
      and 100 * (distance(samples[i], count) + 1) >= 95 * own
  }
}

// How many runs score at least this much in any sample.
spec fn as_odd_in_any(samples: [Sample], runs: Int, least: Int) -> Int {
  oddest_by_run(samples, runs).count(highest => highest >= least)
}

spec fn oddest_by_run(samples: [Sample], runs: Int) -> [Int] {
  claim result.size == max(runs, 0)
  claim every run in 0..runs { result[run] == oddest_of(samples, samples.size, run) }

  range_list(0, runs).map(run => oddest_of(samples, samples.size, run))
}

// A run's highest score in the first `end` samples.
spec fn oddest_of(samples: [Sample], end: Int, run: Int) -> Int {
  claim result >= Int.min_value()

  if end <= 0 or end > samples.size { return Int.min_value() }
  sample = samples[end - 1]
  max(oddest_of(samples, end - 1, run), score(sample, sample.get(run) else 0))
}

// A court is accused if any of its adjusted p-values is within the level. `most` is the level's
// share of the runs.
spec fn is_accused(samples: [Sample], runs: Int, most: Int) -> Bool {
  any sample in samples {
    as_odd_in_any(samples, runs, score(sample, sample[0])) <= most
  }
}

// The same samples, if this run had been the actual year.
spec fn with_actual(samples: [Sample], run: Int) -> [Sample] {
  claim result.size == samples.size
  claim every i in 0..samples.size { result[i] == swapped(samples[i], run) }

  samples.map(sample => swapped(sample, run))
}

spec fn swapped(sample: Sample, run: Int) -> Sample {
  if not (0 <= run < sample.size) { return sample }
  sample.with_item_at(0, sample[run]).with_item_at(run, sample[0])
}

// An honest court is rarely accused. If it's honest, any run is as likely to be the actual year as
// any other. And however many samples there are, no more than `most` of the runs would be accused.
pub proof fn few_runs_would_be_accused(samples: [Sample], runs: Int, most: Int) {
  require most >= 0, every sample in samples { sample.size == runs }
  claim range_list(0, runs).count(run => is_accused(with_actual(samples, run), runs, most)) <= most

  oddest = oddest_by_run(samples, runs)
  prove every run in 0..runs {
    if is_accused(with_actual(samples, run), runs, most) {
      is_among_highest(oddest, oddest[run], most)
    }
  } by {
    accused_run_is_among_oddest(samples, runs, most, run)
  }

  few_are_highest(oddest, most)
}

// That's the test that the audit makes.
pub proof fn unusual_means_accused(
  comparison: Comparison,
  samples: [Sample],
  i: Int,
  runs: Int,
  level: Level,
) {
  require has_p_values(comparison, samples, i, runs, level), runs >= 0
  require comparison.adjusted.as_odd * 10_000 <= level.units * comparison.adjusted.runs
  claim is_accused(samples, runs, level.units * runs / 10_000)
}
