part of pool

// Below, `k` is a lane.

// Where a judge is among the tiers.
data Place { tier: Int, base: Int, limit: Int }

pub spec fn offset_of(offsets: [Row], judge: Int, k: Int) -> Int {
  claim 0 <= result <= u16.max_value()

  if 0 <= judge < offsets.size and 0 <= k < width { offsets[judge][k] } else { 0 }
}

spec fn base_of(bases: [[u32; width]], judge: Int, k: Int) -> Int {
  claim result >= 0

  if 0 <= judge < bases.size and 0 <= k < width { bases[judge][k] } else { 0 }
}

pub spec fn Pool.balance(self, judge: Int, k: Int) -> Int {
  base_of(@bases, judge, k) + offset_of(@offsets, judge, k)
}

pub spec fn Pool.has_balances_of(self, other: Pool) -> Bool {
  every judge in 0..64 {
    every k in 0..width { @balance(judge, k) == other.balance(judge, k) }
  }
}

pub spec fn Pool.fits(self) -> Bool {
  every judge in 0..64 {
    every k in 0..width {
      if has_bit(@present, judge) { @balance(judge, k) <= u32.max_value() }
    }
  }
}

pub spec fn Pool.is_like(self, other: Pool) -> Bool {
  @sections == other.sections and @cutoff == other.cutoff and @max_charge == other.max_charge
}

pub spec fn is_within(part: JudgeSet, set: JudgeSet) -> Bool {
  every judge in 0..64 {
    if has_bit(part, judge) { has_bit(set, judge) }
  }
}

pub spec fn is_in_any(sections: [JudgeSet], judge: Int) -> Bool {
  any section in sections { has_bit(section, judge) }
}

pub spec fn are_apart(sections: [JudgeSet]) -> Bool {
  every one in sections {
    every other in sections { one == other or one & other == 0 }
  }
}

// This much is always true.
spec fn Pool.is_sound(self) -> Bool {
  @cutoff >= 1
    and @cutoff + @max_charge <= u16.max_value()
    and @min_room >= max(@max_charge, 1)
    and @cases_until_retry >= 0
    and are_apart(@sections)
    and every judge in 0..64 {
      if has_bit(@present, judge) { is_in_any(@sections, judge) }
    }
}

// It's between cases.
pub spec fn Pool.is_idle(self) -> Bool {
  opaque
  @is_sound()
    and if @tiers.is_empty() {
      @room < 0 and (@cases_until_retry == 0 or (@is_seated() and @is_untiered()))
    } else {
      @is_seated() and @is_tiered(@room)
    }
}

// A case has started, and each eligible judge's offset has room for its charge.
pub spec fn Pool.is_open(self, eligible: JudgeSet, max_charge: u16) -> Bool {
  opaque

  claim if result { @is_seated() }

  @is_sound()
    and @is_seated()
    and if @tiers.is_empty() {
      @room < 0 and @is_untiered() and every judge in 0..64 {
        every k in 0..width {
          if has_bit(eligible, judge) {
            offset_of(@offsets, judge, k) + max_charge <= u16.max_value()
          }
        }
      }
    } else {
      @room >= 0 and @is_tiered(@room + max_charge)
    }
}

pub spec fn Pool.is_seated(self) -> Bool {
  have_benches(@present, @bench_of, @later_tiers)
    and have_lows(@present, 0, @bench_of, @bench_lows, @offsets)
}

spec fn Pool.is_untiered(self) -> Bool {
  every judge in 0..64 {
    if has_bit(@present, judge) { @later_tiers[judge] == 0 }
  }
}

spec fn Pool.is_tiered(self, room: Int) -> Bool {
  @cases_until_retry == 0
    and are_placed(@present, @places, @tiers, @cutoff)
    and are_in_order(@present, @places, @later_tiers, @cutoff)
    and have_room(@present, @places, @bases, @offsets, room)
}

// These judges have their tiers and their benches.
spec fn Pool.has_tiers_for(self, judges: JudgeSet, room: Int) -> Bool {
  have_benches(judges, @bench_of, @later_tiers)
    and have_lows(judges, 0, @bench_of, @bench_lows, @offsets)
    and are_placed(judges, @places, @tiers, @cutoff)
    and are_in_order(judges, @places, @later_tiers, @cutoff)
    and have_room(judges, @places, @bases, @offsets, room)
}

// The benches divide up these judges.
spec fn have_benches(judges: JudgeSet, bench_of: [JudgeSet; 64], later: [JudgeSet; 64]) -> Bool {
  every judge in 0..64 {
    if has_bit(judges, judge) {
      has_bit(bench_of[judge], judge)
        and not has_bit(later[judge], judge)
        and every other in 0..64 {
          if has_bit(bench_of[judge], other) {
            has_bit(judges, other)
              and bench_of[other] == bench_of[judge]
              and later[other] == later[judge]
          }
        }
    }
  }
}

// Each of their benches has its lowest offsets, unless one of its judges is in `stale`.
spec fn have_lows(
  judges: JudgeSet,
  stale: JudgeSet,
  bench_of: [JudgeSet; 64],
  lows: [Row],
  offsets: [Row],
) -> Bool {
  every judge in 0..64 {
    if has_bit(judges, judge) and bench_of[judge] & stale == 0 {
      has_low(lows, bench_of[judge], offsets)
    }
  }
}

spec fn has_low(lows: [Row], bench: JudgeSet, offsets: [Row]) -> Bool {
  start_of(bench) < lows.size and are_lowest(lows[start_of(bench)], bench, offsets)
}

spec fn has_new_low(before: [Row], lows: [Row], bench: JudgeSet, offsets: [Row]) -> Bool {
  bench != 0
    and has_low(lows, bench, offsets)
    and lows.size == before.size
    and every i in 0..lows.size { i == start_of(bench) or lows[i] == before[i] }
}

spec fn are_lowest(row: Row, judges: JudgeSet, offsets: [Row]) -> Bool {
  opaque
  every k in 0..width {
    (every judge in 0..64 {
      if has_bit(judges, judge) { row[k] <= offset_of(offsets, judge, k) }
    })
      and (row[k] == u16.max_value() or any judge in 0..64 {
        has_bit(judges, judge) and row[k] == offset_of(offsets, judge, k)
      })
  }
}

spec fn keep_others(before: [Row], after: [Row], judges: JudgeSet) -> Bool {
  after.size == before.size
    and every judge in 0..after.size { has_bit(judges, judge) or after[judge] == before[judge] }
}

spec fn are_charged(
  before: [Row],
  after: [Row],
  judges: JudgeSet,
  winners: Row,
  charges: [u16; 64],
) -> Bool {
  every judge in 0..64 {
    every k in 0..width {
      offset = offset_of(before, judge, k)
      offset_of(after, judge, k)
        == if has_bit(judges, judge) and winners[k] == judge {
          (offset + charges[judge]) % 65_536
        } else {
          offset
        }
    }
  }
}

proof fn none_are_lowest(row: Row, judges: JudgeSet, offsets: [Row]) {
  require judges == 0, every k in 0..width { row[k] == u16.max_value() }
  claim are_lowest(row, judges, offsets)
}

proof fn one_more_low(
  before: Row,
  done: JudgeSet,
  judge: Int,
  after: Row,
  all: JudgeSet,
  offsets: [Row],
) {
  require are_lowest(before, done, offsets), 0 <= judge < 64
  require every other in 0..64 {
    has_bit(all, other) == (has_bit(done, other) or other == judge)
  }

  require every k in 0..width { after[k] == min(before[k], offset_of(offsets, judge, k)) }
  claim are_lowest(after, all, offsets)
}

proof fn lows_join(
  a: Row,
  of_a: JudgeSet,
  b: Row,
  of_b: JudgeSet,
  both: Row,
  all: JudgeSet,
  offsets: [Row],
) {
  require are_lowest(a, of_a, offsets), are_lowest(b, of_b, offsets)
  require every judge in 0..64 {
    has_bit(all, judge) == (has_bit(of_a, judge) or has_bit(of_b, judge))
  }

  require every k in 0..width { both[k] == min(a[k], b[k]) }
  claim are_lowest(both, all, offsets)
}

proof fn lows_stay(row: Row, judges: JudgeSet, before: [Row], after: [Row]) {
  spec are_same = every judge in 0..after.size {
    if has_bit(judges, judge) { after[judge] == before[judge] }
  }

  require after.size == before.size

  claim if are_lowest(row, judges, before) and are_same { are_lowest(row, judges, after) }
}

proof fn lows_go_stale(
  judges: JudgeSet,
  stale: JudgeSet,
  bench_of: [JudgeSet; 64],
  lows: [Row],
  before: [Row],
  after: [Row],
) {
  require have_lows(judges, 0, bench_of, lows, before), keep_others(before, after, stale)
  claim have_lows(judges, stale, bench_of, lows, after)

  prove every judge in 0..64 {
    if has_bit(judges, judge) and bench_of[judge] & stale == 0 {
      has_low(lows, bench_of[judge], after)
    }
  }
}

proof fn low_is_renewed(
  judges: JudgeSet,
  stale: JudgeSet,
  member: Int,
  bench_of: [JudgeSet; 64],
  later: [JudgeSet; 64],
  before: [Row],
  lows: [Row],
  offsets: [Row],
) {
  require has_bit(judges, member), have_benches(judges, bench_of, later)

  spec bench = bench_of[member]

  require have_lows(judges, stale, bench_of, before, offsets),
    has_new_low(before, lows, bench, offsets)

  claim have_lows(judges, stale & ~bench, bench_of, lows, offsets)

  prove every judge in 0..64 {
    if has_bit(judges, judge) and bench_of[judge] != bench {
      bench_of[judge] & bench == 0 and start_of(bench_of[judge]) != start_of(bench)
    }
  }
}

spec fn are_placed(judges: JudgeSet, places: [Place], tiers: [Tier], cutoff: Int) -> Bool {
  places.size == 64 and every judge in 0..64 {
    if has_bit(judges, judge) {
      place = places[judge]
      0 <= place.tier < tiers.size
        and has_bit(tiers[place.tier].judges, judge)
        and tiers[place.tier].limit == place.limit
        and 0 <= place.limit <= u16.max_value() - cutoff
    }
  }
}

// Two judges share a base, or else one's tier is a whole cutoff past the other's limit.
spec fn are_in_order(
  judges: JudgeSet,
  places: [Place],
  later: [JudgeSet; 64],
  cutoff: Int,
) -> Bool {
  places.size == 64 and every judge in 0..64 {
    every other in 0..64 {
      if has_bit(judges, judge) and has_bit(judges, other) {
        if has_bit(later[judge], other) {
          places[judge].base + places[judge].limit + cutoff <= places[other].base
        } else {
          has_bit(later[other], judge) or places[judge].base == places[other].base
        }
      }
    }
  }
}

spec fn have_room(
  judges: JudgeSet,
  places: [Place],
  bases: [[u32; width]],
  offsets: [Row],
  room: Int,
) -> Bool {
  places.size == 64 and every judge in 0..64 {
    every k in 0..width {
      if has_bit(judges, judge) {
        base_of(bases, judge, k) == places[judge].base
          and offset_of(offsets, judge, k) + room <= places[judge].limit
      }
    }
  }
}

// The judges in `rest` will be in later tiers than those who are `done`, from `base` up.
spec fn are_ahead(
  done: JudgeSet,
  rest: JudgeSet,
  places: [Place],
  later: [JudgeSet; 64],
  cutoff: Int,
  base: Int,
) -> Bool {
  places.size == 64 and every judge in 0..64 {
    if has_bit(done, judge) {
      is_within(rest, later[judge]) and places[judge].base + places[judge].limit + cutoff <= base
    }
  }
}

spec fn with_tier(places: [Place], judges: JudgeSet, place: Place) -> [Place] {
  claim result.size == places.size
  claim every judge in 0..places.size {
    result[judge] == if has_bit(judges, judge) { place } else { places[judge] }
  }

  range_list(0, places.size)
    .map(judge => if has_bit(judges, judge) { place } else { places[judge] })
}

proof fn one_more_tier(
  before: Pool,
  after: Pool,
  tier: Tier,
  base: u32,
  later: JudgeSet,
  next_base: Int,
) {
  spec (done, judges) = (before.present & ~later & ~tier.judges, tier.judges)

  require before.has_tiers_for(done, before.room),
    judges & later == 0,
    is_within(judges, before.present)
  require are_ahead(done, later | judges, before.places, before.later_tiers, before.cutoff, base)
  require after.present == before.present, after.cutoff == before.cutoff, after.room == before.room
  require 0 <= tier.limit,
    tier.limit + after.cutoff <= u16.max_value(),
    base + tier.limit + after.cutoff <= next_base
  require after.tiers == before.tiers + [tier], after.places.size == 64
  require keep_others(before.offsets, after.offsets, judges),
    keep_others(before.bench_lows, after.bench_lows, judges)
  require have_benches(judges, after.bench_of, after.later_tiers)
  require have_lows(judges, 0, after.bench_of, after.bench_lows, after.offsets)
  require have_room(judges, after.places, after.bases, after.offsets, after.room)
  require every judge in 0..64 {
    if has_bit(judges, judge) {
      after.later_tiers[judge] == later
        and after.places[judge].tier == before.tiers.size
        and after.places[judge].base == base
        and after.places[judge].limit == tier.limit
    } else {
      after.later_tiers[judge] == before.later_tiers[judge]
        and after.bench_of[judge] == before.bench_of[judge]
        and after.places[judge] == before.places[judge]
        and every k in 0..width {
          base_of(after.bases, judge, k) == base_of(before.bases, judge, k)
        }
    }
  }

  spec all = after.present & ~later
  claim after.has_tiers_for(all, after.room)
  claim are_ahead(all, later, after.places, after.later_tiers, after.cutoff, next_base)

  prove every judge in 0..64 {
    has_bit(all, judge) == (has_bit(done, judge) or has_bit(judges, judge))
      and not (has_bit(judges, judge) and (has_bit(done, judge) or has_bit(later, judge)))
  }

  prove have_benches(all, after.bench_of, after.later_tiers)
  prove every judge in 0..64 {
    if has_bit(done, judge) {
      has_low(after.bench_lows, after.bench_of[judge], after.offsets)
    }
  } by {
    bench = before.bench_of[judge]
    prove has_bit(done, start_of(bench))
    lows_stay(before.bench_lows[start_of(bench)], bench, before.offsets, after.offsets)
  }

  prove are_in_order(all, after.places, after.later_tiers, after.cutoff)
}

spec fn Pool.is_extent(self, extent: Extent) -> Bool {
  0 <= extent.low <= u32.max_value()
    and every k in 0..width { extent.low <= @balance(extent.judge, k) <= extent.high }
}

spec fn Pool.are_extents(self, extents: [Extent]) -> Bool {
  every extent in extents { @is_extent(extent) }
}

spec fn Pool.are_between(self, judges: JudgeSet, low: Int, high: Int) -> Bool {
  every judge in 0..64 {
    every k in 0..width {
      if has_bit(judges, judge) { low <= @balance(judge, k) <= high }
    }
  }
}

// The extents from `start` on are those of these judges.
spec fn are_from(extents: [Extent], start: Int, judges: JudgeSet) -> Bool {
  (every i in max(start, 0)..extents.size { has_bit(judges, extents[i].judge) })
    and every judge in 0..64 {
      if has_bit(judges, judge) {
        any i in max(start, 0)..extents.size { extents[i].judge == judge }
      }
    }
}

spec fn low_at(extents: [Extent], at: Int) -> Int {
  if 0 <= at < extents.size { extents[at].low } else { 1 << 40 }
}

// `least` has each lane's least loaded eligible judge.
pub spec fn Pool.are_least(self, eligible: JudgeSet, least: [Int]) -> Bool {
  least.size == width and every k in 0..width {
    has_bit(eligible, least[k]) and every judge in 0..64 {
      if has_bit(eligible, judge) { @balance(least[k], k) <= @balance(judge, k) }
    }
  }
}

spec fn Pool.are_measured(self, eligible: JudgeSet, least: [Int]) -> Bool {
  least.size == width and every judge in 0..64 {
    every k in 0..width {
      if has_bit(eligible, judge) {
        offset_of(@offsets, judge, k) == min(@balance(judge, k) - @balance(least[k], k), @cutoff)
      }
    }
  }
}

pub spec fn Pool.are_lowest_offsets(self, contenders: JudgeSet, least: [Int]) -> Bool {
  least.size == width and every k in 0..width {
    lowest = offset_of(@offsets, least[k], k)
    has_bit(contenders, least[k]) and lowest + @cutoff <= u16.max_value() and every judge in 0..64 {
      if has_bit(contenders, judge) { lowest <= offset_of(@offsets, judge, k) }
    }
  }
}

// A contender's lead is their offset less the lowest, and any other's is past the cutoff.
pub spec fn Pool.gives_leads(self, eligible: JudgeSet, contenders: JudgeSet, least: [Int]) -> Bool {
  is_within(contenders, eligible)
    and @are_lowest_offsets(contenders, least)
    and every judge in 0..64 {
      every k in 0..width {
        if has_bit(eligible, judge) {
          min(@balance(judge, k) - @balance(least[k], k), @cutoff)
            == if has_bit(contenders, judge) {
              min(offset_of(@offsets, judge, k) - offset_of(@offsets, least[k], k), @cutoff)
            } else {
              Int(@cutoff)
            }
        }
      }
    }
}

// The judge is in a later tier than one of these.
spec fn is_behind(judges: JudgeSet, later: [JudgeSet; 64], judge: Int) -> Bool {
  any other in 0..64 { has_bit(judges, other) and has_bit(later[other], judge) }
}

spec fn are_contenders(eligible: JudgeSet, contenders: JudgeSet, later: [JudgeSet; 64]) -> Bool {
  every judge in 0..64 {
    has_bit(contenders, judge)
      == (has_bit(eligible, judge) and not is_behind(eligible, later, judge))
  }
}

proof fn tiers_give_leads(pool: Pool, eligible: JudgeSet, contenders: JudgeSet, least: [Int]) {
  require pool.is_tiered(pool.room),
    pool.room >= 0,
    pool.cutoff >= 1,
    is_within(eligible, pool.present)
  require pool.are_least(eligible, least), are_contenders(eligible, contenders, pool.later_tiers)
  claim pool.gives_leads(eligible, contenders, least)

  prove every judge in 0..64 {
    every k in 0..width {
      if has_bit(eligible, judge) and not has_bit(contenders, judge) {
        pool.balance(judge, k) >= pool.balance(least[k], k) + pool.cutoff
      }
    }
  }

  prove every k in 0..width { has_bit(contenders, least[k]) }
}
