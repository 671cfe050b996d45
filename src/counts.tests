import random
import ./courts { any_court }
import ./plain

test "counts of every width come back as they were packed" (seed: u64) {
  var rng = random.new(seed)
  replays = rng.between(1, 20)
  var counts = List.filled(33, [u32(0); 20])
  for width, edit row in counts {
    lowest = rng.below((1 << 32) - (1 << width) + 1)
    for edit count in row { count = u32(lowest + rng.below(1 << width)) }
  }

  batch = Batch.pack(counts, replays)
  for i, row in counts {
    expect List.filled_by(replays, replay => batch.count(batch.cells[i], replay)) == row[..replays]
  }
}

test "tallies come back whole, or a judge and a bucket at a time" {
  docket = any_court(u64(each(0..6)))
  tallies = plain.tallies(docket, 1, each(0, 1, tallies_in_batch + 3))
  counts = plain.packed_tallies(docket, 1, tallies.size)
  expect counts.tallies() == tallies

  for id, bucket in counts.layout.buckets {
    expect counts.layout.bucket_for(bucket.contents) == id
    for judge in 0..docket.rules.judges.size {
      var totals = List.filled(tallies.size, u32(100))
      counts.add_bucket(bucket.contents, judge, edit totals)
      expect totals == tallies.map(tally => 100 + tally.in_bucket(bucket.contents)[judge])
    }
  }
}
