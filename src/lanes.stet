// The vector version. Each lane replays the whole year, with its own dice and balances, and all of
// them are on the same case at the same time. So only the lanes' numbers differ, and never which
// judges are looked at.
import parallel
import ./counts { Batch, Counts }
import ./docket { Docket }
import ./narrow
import ./plain
import ./script { BucketSize, Script }
import ./tally { Tally, replayed_tallies }
import ./wide
import ./years { Years }

pub fn replay(script: Script, seed: u64, replays: Size) -> Counts {
  proved require script.is_faithful()

  // These are the tallies that `plain.packed_tallies` claims to give.
  claim result.packed == replayed_tallies(script.docket, seed, replays)

  plan = narrow.Plan.of(script) else return replay_wide(script, seed, replays)
  in_batches(script, seed, replays, first => narrow.replay(script, plan, seed, first))
}

fn replay_wide(script: Script, seed: u64, replays: Size) -> Counts {
  proved require script.is_faithful()
  claim result.packed == replayed_tallies(script.docket, seed, replays)

  in_batches(script, seed, replays, first => wide.replay(script, seed, first))
}

// `replay_from` returns each cell's counts, for the replays that start at that number.
inline fn in_batches<width>(
  script: Script,
  seed: u64,
  replays: Size,
  replay_from: pure fn(Size) -> List<[u32; width]>,
) -> Counts {
  batches = parallel.filled_by(replays.ceil_div(width), batch => {
    first = batch * width
    pack(script, replay_from(first), seed, first, replays)
  })

  join<width>(script, batches, seed, replays)
}

fn join<width>(script: Script, take batches: List<Batch>, seed: u64, replays: Size) -> Counts {
  proved require script.is_faithful(), width > 0 and batches.size == replays.ceil_div(width)
  proved require every at, batch in batches {
    batch.replays == min(width, replays - at * width)
      and batch.has_tallies(
        script.layout,
        replayed_tallies(script.docket, seed, replays),
        at * width,
      )
  }

  claim result.packed == replayed_tallies(script.docket, seed, replays)

  expected: ProofOnly<List<Tally>> = proof_only(replayed_tallies(script.docket, seed, replays))
  proof counts.replays_are_possible(script.docket, seed, replays)
  proof counts.equal_batches_are_packed(script.docket, script.layout, batches, expected, width)
  Counts.new(script.layout, batches, expected)
}

fn pack<width>(
  script: Script,
  cells: [[u32; width]],
  seed: u64,
  first: Size,
  replays: Size,
) -> Batch {
  proved require script.is_faithful()
  proved require Years { docket: script.docket, seed, first }.are_counted(script, cells)
  claim result.replays == min(width, replays - first)
  claim result.has_tallies(script.layout, replayed_tallies(script.docket, seed, replays), first)

  check_totals(script, cells)
  proof Years { docket: script.docket, seed, first }.cells_are_tallies(script, cells, replays)
  Batch.pack(cells, min(width, replays - first))
}

// Each replay is checked for a case that was lost or given twice. The proofs rule that out, but
// they trust the compiler and the processor.
fn check_totals<width>(script: Script, cells: [[u32; width]]) {
  // An unsure case is either evidence of its type or set aside, so it's missing from one of the
  // two.
  var missing = [0; width]
  for id, bucket in script.layout.buckets {
    var totals = [0; width]
    for counts in cells[bucket.first_cell..][..bucket.judges.size] {
      for k in 0..width { totals[k] += counts[k] }
    }

    BucketSize { most, unsure } = script.bucket_sizes[id]
    if totals.any(total => not (most - unsure <= total <= most)) {
      panic("a replay's counts don't add up")
    }

    if bucket.contents is not :group(_) {
      for k in 0..width { missing[k] += most - totals[k] }
    }
  }

  set_aside = script.layout.bucket_for(:set_aside)
  if missing.any(count => count != script.bucket_sizes[set_aside].unsure) {
    panic("a replay's redrawn cases don't add up")
  }
}

// The counts match the plain version's exactly for the same seed.
pub proof fn lanes_match_plain(docket: Docket, seed: u64, replays: Size) {
  claim if Script.of(docket) returns some(script) {
    if replay(script, seed, replays) returns fast {
      if plain.packed_tallies(docket, seed, replays) returns slow { fast.packed == slow.packed }
    }
  }
}
