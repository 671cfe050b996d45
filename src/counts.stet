// Every replay's counts. The statistics need them all at once, so they're packed. A count differs
// little from one replay to the next, and only that difference is kept, in as few bits as it needs.
import ./rules { JudgeId, Rules, TypeId }
import ./tally { Tally }

// What's counted. A *group* is the cases of one type that are evidence, and the last group is all
// the cases that are set aside. It has a *cell* for each judge who could get one of them.
pub type Layout {
  pub readonly groups: List<Group>,
  pub readonly cell_count: Size,
  judge_count: Size,
}

pub data Group { judges: List<JudgeId>, first_cell: Size }

pub fn Layout.of(rules: Rules) -> Layout {
  var groups = List<Group>(), cell_count: Size = 0
  everyone = List<JudgeId>.filled_by(rules.judges.size, id => id)
  for group in 0..=rules.case_types.size {
    is_set_aside = group == rules.case_types.size
    judges = everyone.filter(id => is_set_aside or rules.judges[id].hears.has(group))
    groups.push(Group { judges, first_cell: cell_count })
    cell_count += judges.size
  }

  Layout { groups, cell_count, judge_count: rules.judges.size }
}

// The counts of some replays that come one after another.
pub type Batch { replays: Size, cells: List<Cell>, bits: List<u8> }

// Its counts, less the lowest, take `width` bits each, from the byte at `start`.
data Cell { lowest: u32, start: u32, width: Width }

type Width = u8 where it <= 32

// `counts` has each cell's count in each of `replays`, and may have more lanes after those.
pub fn Batch.pack<lanes>(counts: [[u32; lanes]], replays: Size) -> Batch {
  require 0 < replays <= lanes

  var size = 0
  cells = counts.map(row => {
    lowest = row[..replays].min() else panic("a batch isn't empty")
    highest = row[..replays].max() else panic("a batch isn't empty")
    cell = Cell { lowest, start: u32(size), width: u8((highest - lowest).bit_width()) }
    size += (replays * cell.width).ceil_div(8)
    cell
  })

  // Eight bytes are read or written at a time, so there are that many to spare.
  var bits = List.filled(size + 8, u8(0))
  for i, cell in cells {
    var at: Int = cell.start, word: u64 = 0, used = 0
    for count in counts[i][..replays] {
      word |= u64(count - cell.lowest) << used
      used += cell.width
      bits.store_le64(at, word)
      (at, word, used) = (at + used / 8, word >> (used & ~7), used % 8)
    }
  }

  Batch { replays, cells, bits }
}

inline fn Batch.count(self, cell: Cell, replay: Size) -> u32 {
  bit = replay * cell.width
  word = @bits.load_le64(cell.start + bit / 8) >> (bit % 8)
  cell.lowest + u32(word & ((u64(1) << cell.width) - 1))
}

// `size` is the number of replays.
pub type Counts { layout: Layout, batches: List<Batch>, pub readonly size: Size }

pub fn Counts.new(take layout: Layout, take batches: List<Batch>) -> Counts {
  size = batches.sum(batch => batch.replays)
  Counts { layout, batches, size }
}

const tallies_in_batch = 64

pub fn Counts.of(rules: Rules, tallies: [Tally]) -> Counts {
  layout = Layout.of(rules)
  batches = tallies.chunks(tallies_in_batch).map(some_tallies => {
    var counts = List.filled(layout.cell_count, [u32(0); tallies_in_batch])
    for replay, tally in some_tallies {
      for id, group in layout.groups {
        by_judge = tally.evidence.get(id) else tally.set_aside
        for i, judge in group.judges { counts[group.first_cell + i][replay] = by_judge[judge] }
      }
    }

    Batch.pack(counts, some_tallies.size)
  })

  Counts.new(layout, batches)
}

// Adds what the judge drew of one type in each replay to that replay's total.
pub fn Counts.add_evidence(self, case_type: TypeId, judge: JudgeId, edit totals: [u32]) {
  require totals.size == @size

  group = @layout.groups[case_type]
  position = group.judges.find(judge) else return
  var first = 0
  for batch in @batches {
    cell = batch.cells[group.first_cell + position]
    for replay, edit total in totals[first..first + batch.replays] {
      total += batch.count(cell, replay)
    }

    first += batch.replays
  }
}

// Unpacks the replays one at a time, in order.
pub fn Counts.each_tally<E>(self, handle: fn(Tally) fails E) {
  for batch in @batches {
    for replay in 0..batch.replays {
      var groups = @layout.groups.map(group => {
        var by_judge = List.filled(@layout.judge_count, u32(0))
        for i, judge in group.judges {
          by_judge[judge] = batch.count(batch.cells[group.first_cell + i], replay)
        }

        by_judge
      })

      set_aside = groups.pop() else panic("the last group is what's set aside")
      handle(Tally { evidence: groups, set_aside })
    }
  }
}

pub fn Counts.tallies(self) -> List<Tally> {
  var tallies = List<Tally>()
  @each_tally(tally => tallies.push(tally))
  tallies
}
