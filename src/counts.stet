// Every replay's counts. The statistics need them all at once, so they're packed. A count differs
// little from one replay to the next, and only that difference is kept, in as few bits as it needs.
part proofs/counts

import cursor/low_bits { bit_at, number_at }
import ./docket { Docket }
import ./groups { GroupId }
import ./model
import ./rules { JudgeId }
import ./tally {
  Contents, Tally, bucket_count, bucket_number, count_of, group_bucket, replayed_tallies,
  same_counts, set_aside_bucket,
}

// What's counted. A bucket has a *cell* for each judge who could get one of its cases.
pub type Layout {
  pub readonly buckets: List<Bucket>,
  pub readonly type_count: Size,
  pub readonly cell_count: Size,
  group_count: Size,
  judge_count: Size,
}
  claim are_laid_out(@buckets, @cell_count, @judge_count)
  claim @buckets.size == @type_count + 1 + @group_count
  claim every id, bucket in @buckets { is_numbered(@type_count, bucket.contents, id) }

pub data Bucket { contents: Contents, judges: List<JudgeId>, first_cell: Size }

pub fn Layout.of(docket: Docket) -> Layout {
  claim result.is_for(docket)

  rules = docket.rules
  (type_count, group_count) = (rules.case_types.size, docket.groups.list.size)
  var buckets = List<Bucket>(), cell_count: Size = 0
  for at, contents in all_contents(type_count, group_count) {
    invariant buckets.size == at and are_laid_out(buckets, cell_count, rules.judges.size)
    invariant every id, bucket in buckets {
      is_numbered(type_count, bucket.contents, id) and has_its_judges(docket, id, bucket.judges)
    }

    judges = judges_for(docket, contents)
    buckets.push(Bucket { contents, judges, first_cell: cell_count })
    cell_count += judges.size
  }

  Layout { buckets, type_count, cell_count, group_count, judge_count: rules.judges.size }
}

// Returns a bucket's position in `buckets`. No other code works that out.
pub inline fn Layout.bucket_for(self, contents: Contents) -> Size {
  match contents {
    :evidence(id) => id
    :set_aside => @type_count
    :group(id) => @type_count + 1 + id
  }
}

fn all_contents(types: Size, groups: Size) -> List<Contents> {
  claim result.size == types + 1 + groups
  claim every id, contents in result { is_numbered(types, contents, id) }

  var all = List<Contents>.filled_by(types, id => :evidence(id))
  all.push(:set_aside)
  all.append(List<Contents>.filled_by(groups, id => :group(id)))
  all
}

fn judges_for(docket: Docket, contents: Contents) -> List<JudgeId> {
  if contents is :group(id) { return docket.groups.list[id].judges }
  everyone = List<JudgeId>.filled_by(docket.rules.judges.size, id => id)
  :evidence(case_type) = contents else return everyone
  everyone.filter(id => docket.rules.judges[id].hears.has(case_type))
}

// The counts of some replays that come one after another.
pub type Batch { pub readonly replays: Size, cells: List<Cell>, bits: List<u8> }

// Its counts, less the lowest, take `width` bits each, from the byte at `start`.
data Cell { lowest: u32, start: u32, width: Width }

type Width = u8 where it <= 32

// `counts` has each cell's count in each of `replays`, and may have more lanes after those.
pub fn Batch.pack<lanes>(counts: [[u32; lanes]], replays: Size) -> Batch {
  require 0 < replays <= lanes

  // Every count comes back whole.
  claim result.replays == replays and result.cells.size == counts.size
  claim every cell in 0..counts.size {
    every replay in 0..replays { result.value(cell, replay) == counts[cell][replay] }
  }

  var size = 0, cells = List<Cell>()
  cells.reserve(counts.size)
  for i, row in counts {
    invariant cells.size == i and have_room(cells, replays, size)

    lowest = row[..replays].min() else panic("a batch isn't empty")
    highest = row[..replays].max() else panic("a batch isn't empty")
    cell = Cell { lowest, start: u32(size), width: u8((highest - lowest).bit_width()) }
    size += (replays * cell.width).ceil_div(8)
    cells.push(cell)
  }

  // Eight bytes are read or written at a time, so there are that many to spare.
  var bits = List.filled(size + 8, u8(0))
  for i, cell in cells {
    spec before = bits
    cell.write(counts[i][..replays], edit bits)
    prove every done in 0..i { cells[done].is_written(bits, counts[done][..replays]) } by {
      stays_written(cells[done], before, bits, counts[done][..replays])
    }
  }

  Batch { replays, cells, bits }
}

inline fn Cell.write(self, counts: [u32], edit bits: [u8]) {
  proved require @can_hold(counts)
  claim @is_written(bits, counts) and have_same_bits(bits, old bits, 8 * @start)

  var at: Int = @start, word: u64 = 0, used = 0
  for replay, count in counts {
    invariant 8 * at + used == 8 * @start + replay * @width and is_pending(bits, at, word, used)
    invariant @is_written(bits, counts[..replay]) and have_same_bits(bits, old bits, 8 * @start)

    spec (before, pending) = (bits, word)
    word |= u64(count - @lowest) << used
    bits.store_le64(at, word)
    proof store_appends(before, bits, at, pending, used, u64(count - @lowest), @width)
    used += @width
    (at, word, used) = (at + used / 8, word >> (used & ~7), used % 8)
  }
}

inline fn Batch.count(self, cell: Cell, replay: Size) -> u32 {
  claim result == cell.value(@bits, replay)

  bit = replay * cell.width
  word = @bits.load_le64(cell.start + bit / 8) >> (bit % 8)
  proof low_bits.shifted_load_matches(@bits, 8 * cell.start + bit)
  proof low_bits.field_is_number(word, @bits, 8 * cell.start + bit, 0, cell.width)
  cell.lowest + u32(word & ((u64(1) << cell.width) - 1))
}

// `size` is the number of replays. `packed` is their tallies, for proofs.
pub type Counts {
  layout: Layout,
  batches: List<Batch>,
  pub readonly size: Size,
  pub readonly packed: ProofOnly<List<Tally>>,
}
  claim @size == @packed.size and are_packed(@layout, @batches, @packed)

pub fn Counts.new(
  take layout: Layout,
  take batches: List<Batch>,
  tallies: ProofOnly<List<Tally>>,
) -> Counts {
  proved require are_packed(layout, batches, tallies)
  claim result.packed == tallies

  size = batches.sum(batch => batch.replays)
  Counts { layout, batches, size, packed: tallies }
}

pub const tallies_in_batch = 64

// `some_tallies` are those of `tallies` that start at `first`.
pub fn Batch.of(
  layout: Layout,
  some_tallies: [Tally],
  first: Size,
  tallies: ProofOnly<List<Tally>>,
) -> Batch {
  proved require some_tallies.size == min(tallies_in_batch, tallies.size - first)
  proved require every i, tally in some_tallies { tally == tallies[first + i] }
  proved require every tally in some_tallies { tally.evidence.size == layout.type_count }
  claim result.replays == min(tallies_in_batch, tallies.size - first)
  claim result.has_tallies(layout, tallies, first)

  var counts = List<[u32; tallies_in_batch]>()
  for id, bucket in layout.buckets {
    for seat, judge in bucket.judges {
      invariant counts.size == bucket.first_cell + seat
      invariant every done in 0..id { has_bucket(layout, counts, tallies, first, done) }
      invariant every i in 0..seat {
        has_counts(counts[bucket.first_cell + i], tallies, first, id, bucket.judges[i])
      }

      var row = [u32(0); tallies_in_batch]
      for replay, tally in some_tallies {
        invariant every i in 0..replay { row[i] == tallies[first + i].count(id, judge) }

        row[replay] = tally.in_bucket(bucket.contents)[judge]
      }

      counts.push(row)
    }
  }

  Batch.pack(counts, some_tallies.size)
}

// Adds what the judge got of one bucket in each replay to that replay's total.
pub fn Counts.add_bucket(self, contents: Contents, judge: JudgeId, edit totals: [u32]) {
  require totals.size == @size
  claim every replay in 0..totals.size {
    tally = @packed[replay]
    added = tally.count(bucket_number(tally.evidence.size, contents), judge)
    totals[replay] == (old totals)[replay] + added
  }

  id = @layout.bucket_for(contents)
  bucket = @layout.buckets[id]
  position = bucket.judges.find(judge) else return
  var first = 0
  for at, batch in @batches {
    invariant first == first_of(@batches, at)
    invariant every i in 0..totals.size {
      totals[i] == (old totals)[i] + if i < first { @packed[i].count(id, judge) } else { 0 }
    }

    cell = batch.cells[bucket.first_cell + position]
    for replay, edit total in totals[first..first + batch.replays] {
      total += batch.count(cell, replay)
    }

    first += batch.replays
  }
}

// Unpacks the replays one at a time, in order.
pub inline fn Counts.each_tally<E>(self, handle: fn(Tally) fails E) {
  for at, batch in @batches {
    for replay in 0..batch.replays { handle(@tally_in(at, replay)) }
  }
}

fn Counts.tally_in(self, at: Size, replay: Size) -> Tally {
  require at < @batches.size and replay < @batches[at].replays
  spec number = first_of(@batches, at) + replay
  claim 0 <= number < @packed.size and result == @packed[number]

  tally = Tally {
    evidence: List.filled_by(@layout.type_count, id => @bucket_in(at, replay, :evidence(id))),
    set_aside: @bucket_in(at, replay, :set_aside),
    groups: List.filled_by(@layout.group_count, id => @bucket_in(at, replay, :group(id))),
  }

  tally
}

// Returns each judge's count in one bucket.
fn Counts.bucket_in(self, at: Size, replay: Size, contents: Contents) -> List<u32> {
  require at < @batches.size and replay < @batches[at].replays
  spec number = first_of(@batches, at) + replay
  spec id = bucket_number(@layout.type_count, contents)
  claim 0 <= number < @packed.size and result.size == @layout.judge_count
  claim every judge, count in result { count == @packed[number].count(id, judge) }

  (batch, bucket) = (@batches[at], @layout.buckets[@layout.bucket_for(contents)])
  var by_judge = List.filled(@layout.judge_count, u32(0))
  for i, judge in bucket.judges {
    invariant every other, count in by_judge {
      count == if bucket.judges[..i].has(other) { @packed[number].count(id, other) } else { 0 }
    }

    by_judge[judge] = batch.count(batch.cells[bucket.first_cell + i], replay)
  }

  by_judge
}

// Only tests call this. It's here for its claim, which shows that `each_tally` gives `--counts`
// every replay, in order.
pub fn Counts.tallies(self) -> List<Tally> {
  claim result == @packed

  var tallies = List<Tally>()
  @each_tally(tally => tallies.push(tally))
  tallies
}
