import ./counter
import ./courts { any_court, court, on_leave, usual_court, with_redrawn }
import ./dice { Dice }
import ./lottery { Balances }
import ./plain
import ./rules { Rules, Workload }
import ./wide { width }

// Compares the plain version with the lanes that main would choose, and with the 32-bit ones even
// where 16 would do.
fn expect_plain_counts(docket: Docket, seed: u64, replays: Size) {
  script = Script.of(docket) else panic("the court fits in the lanes")
  expected = plain.tallies(docket, seed, replays)
  expect replay(script, seed, replays).tallies() == expected
  expect replay_wide(script, seed, replays).tallies() == expected
}

test "the counts of both widths are the plain version's" (court_seed: u64, seed: u64) {
  expect_plain_counts(any_court(court_seed), seed, 5)
}

test "so are those of the 16-bit lanes, for as many judges as they take" (seed: u64, extra: u8) {
  docket = usual_court(seed, 1 + extra % 63)
  expect Script.of(docket) is some(script) and narrow.Plan.of(script) is not none
  expect_plain_counts(docket, seed, 5)
}

test "the 32-bit lanes take over where a judge or a point more wouldn't fit" {
  rows: List<Text> = ["1,1,appeal,A", "2,1,appeal,A,1", "3,1,writ,A", "4,1,appeal,A,3,,A"]
  limits = `, "workload": {"slow_after": 600, "stop_after": `
  (docket, is_narrow) = each(
    (usual_court(1, 63), true),
    (usual_court(1, 64), false),
    (court([`"A"`, `"B"`], rows, limits + "652.34}"), true),
    (court([`"A"`, `"B"`], rows, limits + "652.35}"), false),
  )

  expect Script.of(docket) is some(script) and (narrow.Plan.of(script) is not none) == is_narrow
  expect_plain_counts(docket, 1, 9)
}

test "every lane's counts are right, in full and partial batches" {
  docket = any_court(u64(each(0..4)))
  replays = each(0, width - 1, width, 2 * width + 1, counter.width, counter.width + 1)
  expect_plain_counts(docket, 7, replays)
}

test "the lanes take totals of tickets up to 2^31" {
  judges: List<Text> = [`"A"`, `"B"`]
  rows: List<Text> = ["1,1,writ,A", "2,1,writ,A,1,,A", "3,1,writ,A,1", "4,1,appeal,A"]
  limits = `, "workload": {"slow_after": 0, "stop_after": `
  largest = court(judges, rows, limits + "107374.17}")
  expect_plain_counts(largest, 1, width)
  expect Script.of(court(judges, rows, limits + "107374.18}")) is none
}

test "the lanes take balances up to 2^32" {
  // The first case lifts A's balance to 4,294,960,000 hundredths, and the second adds nothing.
  rows: List<Text> = ["1,1,writ,A", "2,1,writ,A,1,,B"]
  docket = court([`"A", "share": 1`, `"B", "share": 1`], rows)
  var heavy = Rules { ..docket.rules, related_cases_add_workload: false }
  heavy.case_types[0].weight = 429_496

  heavy.workload = Workload { slow_after: 0, stop_after: 72.94 }
  largest = Docket.new(heavy, docket.log)
  expect_plain_counts(largest, 1, width)

  heavy.workload = Workload { slow_after: 0, stop_after: 72.95 }
  expect Script.of(Docket.new(heavy, docket.log)) is none
}

test "an opening balance and a credit for leave count toward that limit" {
  // A's balance can reach 4,294,967,195 hundredths, but only with both. The cutoff adds 100.
  rows: List<Text> = List.filled_by(42, n => "{n},{if n < 41 { 10 } else { 20 }},writ,B")
  docket = court([on_leave("A"), `"B"`], rows)
  var heavy = Rules { ..docket.rules, workload: Workload { slow_after: 0, stop_after: 0.99 } }
  heavy.case_types[0].weight = 1_000_000
  heavy.judges[0].opening_balances[0] = 949_671.95
  largest = Docket.new(heavy, docket.log)
  expect_plain_counts(largest, 1, width)

  heavy.judges[0].opening_balances[0] = 949_671.96
  expect Script.of(Docket.new(heavy, docket.log)) is none
}

test "so does a case that the log gives to an ineligible judge" {
  // Nobody is eligible for it, and it lifts A's balance to 4,294,960,000 hundredths.
  docket = court([`"A", "share": 1`, `"B"`], ["1,1,writ,A,,,A B", "2,1,appeal,B"])
  var heavy = Rules { ..docket.rules, workload: Workload { slow_after: 0, stop_after: 72.94 } }
  (heavy.case_types[0].weight, heavy.case_types[1].weight) = (429_496, 0)
  largest = Docket.new(heavy, docket.log)
  expect_plain_counts(largest, 1, width)

  heavy.workload = Workload { slow_after: 0, stop_after: 72.95 }
  expect Script.of(Docket.new(heavy, docket.log)) is none
}

// Assigns the log's cases again as a court would, by its own balances and the first replay's dice.
// The breaches stay, apart from those for a lead.
fn with_fair_draws(docket: Docket, seed: u64) -> Docket {
  var log = docket.log, dice = Dice.for_replay(seed, 0)
  var balances = Balances.opening(docket, proof_only([]))
  for id in 0..docket.size() {
    balances.start_case(docket, id, proof_only([]))
    (entry, roll) = (docket.entry(id), dice.roll())
    bound = entry.bound_judge(log.earlier_judge(entry.case))
    could_be_fair =
      entry.case.judge is some(judge) and entry.eligible.has(judge) and (bound else judge) == judge
    if could_be_fair {
      log.cases[id].judge = (bound else balances.draw(docket, id, roll)).map(judge => u32(judge))
    }

    balances.end_case(docket, id, log.cases[id].judge, proof_only([]))
  }

  Docket.new(docket.rules, log)
}

test "a replay with the court's dice repeats its fair draws, among any breaches" (seed: u64) {
  docket = with_fair_draws(each(any_court(seed), usual_court(seed, 7)), seed)
  expect plain.tallies(docket, seed, 1)[0].evidence == Tally.actual(docket).evidence
  expect_plain_counts(docket, seed, 1)
}

test "the lanes count groups that are large, or have few of the judges" {
  rows = List<Text>.filled_by(600, n => {
    if n % 3 == 0 {
      "{n},{1 + n / 30},writ,C,,,A,Acme,F{n % 2}"
    } else {
      "{n},{1 + n / 30},appeal,A,,,,,F1"
    }
  })

  docket = court([`"A"`, on_leave("B"), `"C"`], rows, by: ["party", "firm", "date+type"])
  expected = plain.tallies(docket, 1, 9)
  expect expected[0].groups[..3].map(counts => counts.sum()) == [200, 100, 500]
  expect_plain_counts(docket, 1, 9)
}

test "both widths count the redrawn cases as the plain version does" (seed: u64, extra: u8) {
  docket = with_redrawn(each(any_court(seed), usual_court(seed, 1 + extra % 63)), seed)
  expect_plain_counts(docket, seed, 5)
}

test "ten of a large family are evidence in the lanes that redraw it, and none in the others" {
  rows = List<Text>.filled_by(601, n => {
    if n == 0 { "0,1,writ,A" } else { "{n},10,appeal,B,0,,,Acme" }
  })

  docket = court([on_leave("A"), `"B"`], rows, by: ["party"], redrawn: true)
  redrawn = Tally { evidence: [[1, 0], [0, 10]], set_aside: [0, 590], groups: [[0, 10]] }
  followed = Tally { evidence: [[0, 1], [0, 0]], set_aside: [0, 600], groups: [[0, 0]] }
  expected = plain.tallies(docket, 1, 9)
  expect expected.has(redrawn) and expected.has(followed)
  expect_plain_counts(docket, 1, 9)
}

test "the lanes count hundreds of cases that only some of them redraw" {
  rows = List<Text>.filled_by(1100, n => {
    if n < 100 { "{n},1,writ,A" } else { "{n},10,appeal,B,{n % 100},,,Acme" }
  })

  docket = court([on_leave("A"), `"B"`], rows, by: ["party"], redrawn: true)
  expected = plain.tallies(docket, 1, 9)
  expect expected.all(tally => tally.groups[0][1] > 256 and tally.set_aside[1] > 256)
  expect_plain_counts(docket, 1, 9)
}
