import ./courts { court, on_leave }

test "a slot is used again once the last follower has read it" {
  rows: List<Text> = [
    "0,1,writ,A", "1,1,writ,A,0", "2,2,writ,A,0", "3,2,writ,A,2", "4,2,writ,B,old,B", "5,2,writ,",
  ]

  script = Script.of(court([`"A"`, `"B"`], rows)) else panic("the numbers are small")
  expect script.slot_uses == [3, 3, 3, 3, 3, 1] and script.slot_count == 4
  expect script.roles.map(role => role.is_followed) == [true, false, true, false, false, false]
  expect script.days.map(day => (day.first_step, day.end_step)) == [(0, 2), (2, 6)]
  expect script.bucket_sizes.map(size => size.most) == [1, 0, 5]
}

test "a case that only some replays redraw is unsure in each of its buckets" {
  rows: List<Text> = ["1,1,writ,A,,,,Acme", "2,10,appeal,B,1,,,Acme", "3,10,writ,,,,B,Acme"]
  docket = court([on_leave("A"), `"B"`], rows, by: ["party"], redrawn: true)
  script = Script.of(docket) else panic("the numbers are small")
  expect script.layout.buckets.map(bucket => bucket.contents)
    == [:evidence(0), :evidence(1), :set_aside, :group(0)]
  expect script.bucket_sizes.map(size => (size.most, size.unsure))
    == [(1, 0), (1, 1), (1, 1), (2, 1)]
}
