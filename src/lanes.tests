import ./courts { any_court, court }
import ./rules { Rules, Workload }
import ./wide { width }

test "the counts are the plain version's" (court_seed: u64, seed: u64) {
  docket = any_court(court_seed)
  expect tallies(docket, seed, 5) == plain.tallies(docket, seed, 5)
}

test "so are those of every lane, in full and partial batches" {
  docket = any_court(u64(each(0..4)))
  replays = each(0, width - 1, width, 2 * width + 1)
  expect tallies(docket, 7, replays) == plain.tallies(docket, 7, replays)
}

test "the lanes take totals of tickets up to 2^31" {
  judges: List<Text> = [`"A"`, `"B"`]
  rows: List<Text> = ["1,1,writ,A", "2,1,writ,A,1,,A", "3,1,writ,A,1", "4,1,appeal,A"]
  limits = `, "workload": {"slow_after": 0, "stop_after": `
  largest = court(judges, rows, limits + "107374.17}")
  expect tallies(largest, 1, width) == plain.tallies(largest, 1, width)
  expect tallies(court(judges, rows, limits + "107374.18}"), 1, width) is none
}

test "the lanes take balances up to 2^32" {
  // The first case lifts A's balance to 4,294,960,000 hundredths, and the second adds nothing.
  rows: List<Text> = ["1,1,writ,A", "2,1,writ,A,1,,B"]
  docket = court([`"A", "share": 1`, `"B", "share": 1`], rows)
  var heavy = Rules { ..docket.rules, related_cases_add_workload: false }
  heavy.case_types[0].weight = 429_496

  heavy.workload = Workload { slow_after: 0, stop_after: 72.94 }
  largest = Docket.new(heavy, docket.log)
  expect tallies(largest, 1, width) == plain.tallies(largest, 1, width)

  heavy.workload = Workload { slow_after: 0, stop_after: 72.95 }
  expect tallies(Docket.new(heavy, docket.log), 1, width) is none
}
