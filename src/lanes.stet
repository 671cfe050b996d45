// The vector version. Each lane replays the whole year, with its own dice and balances, and all of
// them are on the same case at the same time. So only the lanes' numbers differ, and never which
// judges are looked at.
import parallel
import ./counts { Batch, Counts }
import ./docket { Docket }
import ./narrow
import ./plain
import ./script { Script }
import ./tally { Tally }
import ./wide

pub fn replay(script: Script, seed: u64, replays: Size) -> Counts {
  proved require script.is_faithful()

  if narrow.Plan.of(script) is some(plan) {
    return in_batches(script, replays, first => narrow.replay(script, plan, seed, first))
  }

  in_batches(script, replays, first => wide.replay(script, seed, first))
}

// The whole way from a docket to its counts, which main takes in two steps so that it can free the
// docket between them. Returns none if the court's numbers are too large for the lanes.
pub fn tallies(docket: Docket, seed: u64, replays: Size) -> List<Tally>? {
  tested claim if result is some(fast) { fast == plain.tallies(docket, seed, replays) }

  replay(try Script.of(docket), seed, replays).tallies()
}

// `replay_from` returns each cell's counts, for the replays that start at that number.
inline fn in_batches<width>(
  script: Script,
  replays: Size,
  replay_from: pure fn(Size) -> List<[u32; width]>,
) -> Counts {
  batches = parallel.filled_by(replays.ceil_div(width), batch => {
    first = batch * width
    cells = replay_from(first)
    check_totals(script, cells)
    Batch.pack(cells, min(width, replays - first))
  })

  Counts.new(script.layout, batches, proof_only([]))
}

// The lanes aren't proved, so each replay is checked for a case that was lost or given twice.
fn check_totals<width>(script: Script, cells: [[u32; width]]) {
  for id, group in script.layout.groups {
    var totals = [0; width]
    for counts in cells[group.first_cell..][..group.judges.size] {
      for k in 0..width { totals[k] += counts[k] }
    }

    if totals.any(total => total != script.group_sizes[id]) {
      panic("a replay's counts don't add up")
    }
  }
}
