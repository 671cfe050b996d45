part of counts

// Each bucket's cells come straight after the bucket's before it, and its judges are in order.
spec fn are_laid_out(buckets: [Bucket], cell_count: Int, judge_count: Int) -> Bool {
  (every id in 0..buckets.size + 1 {
    (if id < buckets.size { buckets[id].first_cell } else { cell_count })
      == if id == 0 { 0 } else { buckets[id - 1].first_cell + buckets[id - 1].judges.size }
  })
    and (every j in 0..buckets.size {
      every i in 0..j {
        buckets[i].first_cell + buckets[i].judges.size <= buckets[j].first_cell
      }
    })
    and every bucket in buckets {
      bucket.first_cell + bucket.judges.size <= cell_count
        and every judge in bucket.judges { judge < judge_count }
    }
}

spec fn is_numbered(types: Int, contents: Contents, id: Int) -> Bool {
  id == bucket_number(types, contents) and (contents is :evidence(_)) == (id < types)
}

pub spec fn cells_before(layout: Layout, bucket: Int) -> Int {
  if 0 <= bucket < layout.buckets.size {
    layout.buckets[bucket].first_cell
  } else {
    layout.cell_count
  }
}

pub spec fn could_get(docket: Docket, bucket: Int, judge: Int) -> Bool {
  rules = docket.rules
  if docket.groups.list.get(bucket - group_bucket(docket, 0)) is some(group) {
    return 0 <= judge < rules.judges.size and any member in group.judges { member == judge }
  }

  0 <= judge < rules.judges.size
    and (bucket == set_aside_bucket(docket)
      or any heard in rules.judges[judge].hears { heard == bucket })
}

spec fn has_its_judges(docket: Docket, bucket: Int, judges: [JudgeId]) -> Bool {
  (every judge in judges { could_get(docket, bucket, judge) })
    and (every judge in 0..docket.rules.judges.size {
      if could_get(docket, bucket, judge) { judges.has(judge) }
    })
    and (every j in 0..judges.size {
      every i in 0..j { judges[i] < judges[j] }
    })
}

pub spec fn Layout.is_for(self, docket: Docket) -> Bool {
  @buckets.size == bucket_count(docket)
    and @type_count == docket.rules.case_types.size
    and @judge_count == docket.rules.judges.size
    and every id, bucket in @buckets { has_its_judges(docket, id, bucket.judges) }
}

// Nobody has evidence of a type that they don't hear, or of a group that they're not eligible for,
// so the counts that have no cell are all 0.
pub spec fn is_possible(docket: Docket, tally: Tally) -> Bool {
  tally.has_shape(docket.rules.case_types.size, docket.groups.list.size, docket.rules.judges.size)
    and every bucket in 0..bucket_count(docket) {
      every judge in 0..docket.rules.judges.size {
        could_get(docket, bucket, judge) or tally.count(bucket, judge) == 0
      }
    }
}

spec fn Layout.suits(self, tally: Tally) -> Bool {
  tally.has_shape(@type_count, @group_count, @judge_count) and every id, bucket in @buckets {
    every judge in 0..@judge_count { bucket.judges.has(judge) or tally.count(id, judge) == 0 }
  }
}

spec fn Cell.value(self, bits: [u8], replay: Int) -> Int {
  @lowest + number_at(bits, 8 * @start + replay * @width, @width)
}

pub spec fn Batch.value(self, cell: Int, replay: Int) -> Int {
  if 0 <= cell < @cells.size { @cells[cell].value(@bits, replay) } else { 0 }
}

spec fn Cell.can_hold(self, counts: [u32]) -> Bool {
  every count in counts { @lowest <= count and count - @lowest < 1 << @width }
}

spec fn Cell.is_written(self, bits: [u8], counts: [u32]) -> Bool {
  every replay in 0..counts.size { @value(bits, replay) == counts[replay] }
}

spec fn have_room(cells: [Cell], replays: Int, size: Int) -> Bool {
  (every cell in cells { 8 * cell.start + replays * cell.width <= 8 * size })
    and every j in 0..cells.size {
      every i in 0..j {
        8 * cells[i].start + replays * cells[i].width <= 8 * cells[j].start
      }
    }
}

spec fn have_same_bits(a: [u8], b: [u8], end: Int) -> Bool {
  every bit in 0..end { bit_at(a, bit) == bit_at(b, bit) }
}

// `word` has just the bits that have been written to the byte at `at`.
spec fn is_pending(bits: [u8], at: Int, word: u64, used: Int) -> Bool {
  0 <= used < 8 and word >> used == 0 and low_bits.word_matches(word, bits, 8 * at, 0, used)
}

proof fn stays_written(cell: Cell, before: [u8], after: [u8], counts: [u32]) {
  require cell.is_written(before, counts)
  require have_same_bits(after, before, 8 * cell.start + counts.size * cell.width)
  claim cell.is_written(after, counts)
}

proof fn store_appends(
  before: [u8],
  after: [u8],
  at: Int,
  pending: u64,
  used: Int,
  value: u64,
  width: Int,
) {
  require is_pending(before, at, pending, used), 0 <= width <= 32, value < 1 << width

  spec word = pending | (value <<% used)
  spec end = used + width

  require 0 <= at, at + 8 <= after.size, after.size == before.size, after.load_le64(at) == word
  require every i in 0..at { after[i] == before[i] }

  claim have_same_bits(after, before, 8 * at + used)
  claim number_at(after, 8 * at + used, width) == value
  claim is_pending(after, at + end / 8, word >> (end & ~7), end % 8)

  low_bits.load_matches(after, at)
  word_has_both(pending, used, value, width)
  low_bits.field_is_number(word, after, 8 * at, used, width)
}

proof fn word_has_both(pending: u64, used: Int, value: u64, width: Int) {
  require 0 <= used < 8, pending >> used == 0, 0 <= width <= 32, value < 1 << width

  spec word = pending | (value <<% used)
  spec end = used + width
  claim every i in 0..8 {
    if i < used { has_bit(word, i) == has_bit(pending, i) }
  }

  claim (word >> used) & low_bits.low_mask(width) == value
  claim (word >> (end & ~7)) >> (end % 8) == 0
}

// A row has one judge's counts in one bucket, for the replays that start at `first`.
pub spec fn has_counts(row: [u32], tallies: [Tally], first: Int, bucket: Int, judge: Int) -> Bool {
  every lane in 0..row.size {
    if 0 <= first + lane < tallies.size { row[lane] == tallies[first + lane].count(bucket, judge) }
  }
}

pub spec fn has_bucket<lanes>(
  layout: Layout,
  cells: [[u32; lanes]],
  tallies: [Tally],
  first: Int,
  id: Int,
) -> Bool {
  bucket = layout.buckets.get(id) else return false
  bucket.first_cell + bucket.judges.size <= cells.size and every seat, judge in bucket.judges {
    has_counts(cells[bucket.first_cell + seat], tallies, first, id, judge)
  }
}

pub spec fn Batch.has_tallies(self, layout: Layout, tallies: [Tally], first: Int) -> Bool {
  0 <= first and first + @replays <= tallies.size and every id, bucket in layout.buckets {
    every seat, judge in bucket.judges {
      every replay in 0..@replays {
        @value(bucket.first_cell + seat, replay) == tallies[first + replay].count(id, judge)
      }
    }
  }
}

// The number of a batch's first replay.
spec fn first_of(batches: [Batch], at: Int) -> Int {
  if 0 <= at <= batches.size { batches[..at].sum(batch => batch.replays) } else { 0 }
}

pub spec fn are_packed(layout: Layout, batches: [Batch], tallies: [Tally]) -> Bool {
  first_of(batches, batches.size) == tallies.size
    and (every tally in tallies { layout.suits(tally) })
    and every at, batch in batches { batch.has_tallies(layout, tallies, first_of(batches, at)) }
}

pub proof fn equal_batches_are_packed(
  docket: Docket,
  layout: Layout,
  batches: [Batch],
  tallies: [Tally],
  width: Int,
) {
  require layout.is_for(docket), every tally in tallies { is_possible(docket, tally) }
  require width > 0, batches.size == tallies.size.ceil_div(width)
  require every at, batch in batches {
    batch.replays == min(width, tallies.size - at * width)
      and batch.has_tallies(layout, tallies, at * width)
  }

  claim are_packed(layout, batches, tallies)

  prove every at in 0..batches.size + 1 { first_of(batches, at) == min(at * width, tallies.size) }
}

// A replay only gives a judge the types that they hear, and the groups that they have a share of.
pub proof fn replays_are_possible(docket: Docket, seed: u64, replays: Int) {
  claim every tally in replayed_tallies(docket, seed, replays) { is_possible(docket, tally) }

  prove every number in 0..replays {
    every bucket in 0..bucket_count(docket) {
      every judge in 0..docket.rules.judges.size {
        could_get(docket, bucket, judge)
          or count_of(
            docket,
            model.replayed(docket, seed, number),
            docket.log.cases.size,
            bucket,
            judge,
          ) == 0
      }
    }
  } by {
    only_what_they_could_get(docket, seed, number, docket.log.cases.size, bucket, judge)
  }
}

proof fn only_what_they_could_get(
  docket: Docket,
  seed: u64,
  number: Int,
  end: Int,
  bucket: Int,
  judge: Int,
) {
  require end <= docket.log.cases.size, 0 <= judge
  claim could_get(docket, bucket, judge)
    or count_of(docket, model.replayed(docket, seed, number), end, bucket, judge) == 0

  if end > 0 {
    only_what_they_could_get(docket, seed, number, end - 1, bucket, judge)
    model.case_goes_to_eligible_judge(docket, seed, number, end - 1)
  }
}
