import ./courts { court }

test "a slot is used again once the last follower has read it" {
  rows: List<Text> = [
    "0,1,writ,A", "1,1,writ,A,0", "2,2,writ,A,0", "3,2,writ,A,2", "4,2,writ,B,old,B", "5,2,writ,",
  ]

  script = Script.of(court([`"A"`, `"B"`], rows)) else panic("the numbers are small")
  expect script.slot_uses == [3, 3, 3, 3, 3, 1] and script.slot_count == 4
  expect script.roles.map(role => role.is_followed) == [true, false, true, false, false, false]
  expect script.days.map(day => (day.first_step, day.end_step)) == [(0, 2), (2, 6)]
  expect script.bucket_sizes == [1, 0, 5]
}
