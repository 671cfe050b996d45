// Among equal samples, the replays' luck decides in which of them a rare count is rarest, and so
// scores highest. So a count gets a second look before it's called unusual. That only ever clears
// one, which keeps the level.
//
// A *suspect* is a sample whose actual count would be called unusual, and isn't beyond every
// replay's. A run is *alike* if it has that count in some sample, nearly as far from the mean. The
// count is *common* if more than the level's share of the runs are alike.
part of statistics

// Returns, for each suspect whose count is common, the chance that a run is alike. The samples have
// to be read again for that, so all the suspects that have one count are taken together.
fn Findings.common_counts(
  self,
  is_suspect: [Bool],
  level: Level,
  sample_at: pure fn(Size) -> Sample,
) -> List<Chance?> {
  spec runs = @oddest.size
  proved require is_suspect.size == @samples.size
  proved require every i, sample in @samples { sample == sample_at(i) }
  claim result.size == @samples.size
  claim every i, found in result {
    is_common_count(found, @samples, i, runs, is_suspect[i], level)
  }

  var common = List<Chance?>.filled(@profiles.size, none), done = Set<Int>()
  for at, own in @profiles {
    invariant common.size == @samples.size and every i, found in common {
      if done.has(@profiles[i].summary.actual) {
        is_common_count(found, @samples, i, runs, is_suspect[i], level)
      } else {
        found is none and (i >= at or not is_suspect[i])
      }
    }

    count = own.summary.actual
    if is_suspect[at] and not done.has(count) {
      @settle_count(count, is_suspect, level, sample_at, edit common)
      done.add(count)
    }
  }

  common
}

// Fills in `common` for the suspects that have this count.
fn Findings.settle_count(
  self,
  count: Int,
  is_suspect: [Bool],
  level: Level,
  sample_at: pure fn(Size) -> Sample,
  edit common: [Chance?],
) {
  spec runs = @oddest.size
  proved require every i, sample in @samples { sample == sample_at(i) }
  proved require is_suspect.size == common.size == @samples.size
  proved require every i, sample in @samples { sample[0] != count or common[i] is none }
  claim every i, found in common {
    if @samples[i][0] == count {
      is_common_count(found, @samples, i, runs, is_suspect[i], level)
    } else {
      found == (old common)[i]
    }
  }

  distances = List<Distance?>.filled_by(common.size, i => {
    if not is_suspect[i] or @profiles[i].summary.actual != count { return none }
    own = @profiles[i].distance_of(count) else panic("a sample has its own count")
    if @alike_at_most(count, own).is_within(level) { none } else { own }
  })

  least = distances.filter_map(own => own).min() else return
  farthest = @farthest_with(count, least, sample_at)
  for i, edit found in common {
    own = distances[i] else continue
    as_odd = farthest.count(other => is_nearly_as_far(other, own))
    alike = Chance { as_odd, runs: farthest.size }
    if not alike.is_within(level) { found = alike }
  }
}

// This counts a run once for each sample in which it's alike, and so needn't read the samples. That
// settles most suspects.
fn Findings.alike_at_most(self, count: Int, own: Distance) -> Chance {
  spec runs = @oddest.size
  claim result.runs == runs and result.as_odd >= runs_alike(@samples, runs, count, own)

  var as_odd = 0
  for i, other in @profiles {
    invariant as_odd >= alike_before(@samples, i, runs, count, own)

    proof one_more_sample(@samples, i, runs, count, own)
    if is_nearly_as_far(other.distance_of(count), own) { as_odd += other.runs_with(count) }
  }

  Chance { as_odd, runs: @oddest.size }
}

// For each run, returns the farthest that `count` is from the mean of any sample in which that run
// has it. A sample is left out if that's not nearly as far as `least`.
fn Findings.farthest_with(
  self,
  count: Int,
  least: Distance,
  sample_at: pure fn(Size) -> Sample,
) -> List<Distance?> {
  proved require every i, sample in @samples { sample == sample_at(i) }
  claim result.size == @oddest.size
    and are_farthest(result, @samples, 0, @samples.size, count, least)

  size = @profiles.size
  by_part = parallel.filled_by(parts, part => {
    @farthest_in(size * part / parts, size * (part + 1) / parts, count, least, sample_at)
  })

  var farthest = List<Distance?>.filled(@oddest.size, none)
  for part, later in by_part {
    invariant are_farthest(farthest, @samples, 0, size * part / parts, count, least)

    for run, edit best in farthest {
      if later[run] is some(distance) { best = max(best else 0, distance) }
    }
  }

  farthest
}

// The same, for some of the samples.
fn Findings.farthest_in(
  self,
  start: Size,
  end: Size,
  count: Int,
  least: Distance,
  sample_at: pure fn(Size) -> Sample,
) -> List<Distance?> {
  require start <= end <= @profiles.size
  proved require every i, sample in @samples { sample == sample_at(i) }
  claim result.size == @oddest.size and are_farthest(result, @samples, start, end, count, least)

  var farthest = List<Distance?>.filled(@oddest.size, none)
  for i in start..end {
    distance = @profiles[i].distance_of(count) else continue
    if not is_nearly_as_far(distance, least) { continue }
    sample = sample_at(i)
    for run, edit best in farthest {
      if sample[run] == count { best = max(best else 0, distance) }
    }
  }

  farthest
}

// At least 95% as far. The extra trillionth keeps exactly 95% from being lost to the rounding.
fn is_nearly_as_far(one: Distance?, other: Distance) -> Bool {
  one is some(distance) and 20 * (distance + 1) >= 19 * other
}
