import ./courts { any_court, court, on_leave, with_redrawn }

// Each replay's tally, which has never been packed.
pub fn tallies(docket: Docket, seed: u64, replays: Size) -> List<Tally> {
  parallel.filled_by(replays, number => tally_of_replay(docket, seed, number))
}

const no_lead = `, "workload": {"slow_after": 0, "stop_after": 0}`

fn writs(count: Size, day: Int = 1) -> List<Text> {
  List.filled_by(count, n => "{day}-{n},{day},writ,B")
}

test "a related case follows this replay's judge, and not the log's" (seed: u64) {
  docket =
    court([`"A"`, `"B"`, `"C"`], ["1,1,writ,A", "2,1,writ,A,1", "3,1,appeal,A,2", "4,1,writ,,x,C"])
  [first, second, third, fourth] = replay(docket, seed, 0)[..] else panic("there are four cases")
  expect second == first and third == first and fourth == 2
}

test "a related case is drawn if its judge can't take it, and isn't evidence" (seed: u64) {
  docket = court([on_leave("A"), `"B"`], ["1,1,writ,A,,,B", "2,10,writ,B,1", "3,10,writ,,1,,B"])
  expect replay(docket, seed, 0) == [0, 1, none]
  expect tallies(docket, seed, 1) == [Tally { evidence: [[1, 0], [0, 0]], set_aside: [0, 1] }]
}

test "with no lead allowed, cases are divided exactly by share" (seed: u64) {
  docket = court([`"A"`, `"B", "share": 50`], writs(30), no_lead)

  expect tallies(docket, seed, 1)[0].evidence[0] == [20, 10]
}

test "with no rule on workload, cases are divided roughly by share" {
  docket = court([`"A"`, `"B", "share": 25`], writs(100))
  counts = tallies(docket, 1, 100).map(tally => Int(tally.evidence[0][1]))

  // A count is binomial, with a mean of 20 and a variance of 16.
  expect 1880 <= counts.sum() <= 2120
  expect 1000 <= counts.sum(count => (count - 20) * (count - 20)) <= 2300
}

test "a judge catches up after a leave only if it's to be made up" (seed: u64) {
  make_up = each(true, false)
  docket = court([on_leave("A", make_up), `"B"`], writs(10, day: 10) + writs(20, day: 20), no_lead)

  expect replay(docket, seed, 0).count(judge => judge == 0) == if make_up { 15 } else { 10 }
}

test "a breach's workload goes to the log's judge, and so does its related case" (seed: u64) {
  // A's balance is 2 after the first case, as they have half a share.
  rows: List<Text> = ["1,1,writ,A,,,A", "2,1,writ,B", "3,1,writ,B", "4,1,writ,A,1"]
  expect replay(court([`"A", "share": 50`, `"B"`], rows, no_lead), seed, 0) == [1, 1, 1, 0]
}

test "a related breach adds workload only if related cases do" (seed: u64) {
  adds = each(true, false)
  docket = court(
    [`"A", "opening_balances": {"main": 1}`, `"B"`],
    ["1,1,appeal,B,old,A", "2,1,writ,A"],
    no_lead + `, "related_cases_add_workload": ` + "{adds}",
  )

  expect replay(docket, seed, 0) == [0, if adds { 0 } else { 1 }]
}

test "a group counts its evidence under this replay's judge, and no related case" (seed: u64) {
  rows: List<Text> = ["1,1,writ,A,,,,Acme", "2,1,writ,A,1,,,Acme", "3,1,writ,A,,,B,Banco"]
  docket = court([`"A"`, `"B"`], rows, by: ["party", "month"])
  expect Tally.actual(docket).groups == [[1, 0], [1, 0], [2, 0]]

  to_b = u32(Int(replay(docket, seed, 0)[0] == 1))
  expect tallies(docket, seed, 1)[0].groups == [[1 - to_b, to_b], [1, 0], [2 - to_b, to_b]]
}

test "groups change no draw" (seed: u64) {
  docket = any_court(seed)
  expect replay(docket, seed, 0) == replay(Docket.new(docket.rules, docket.log), seed, 0)
}

test "nor does counting redrawn cases" (seed: u64) {
  docket = any_court(seed)
  expect replay(with_redrawn(docket, seed), seed, 0) == replay(docket, seed, 0)
}

test "a related case is evidence in just the runs that redraw it" (seed: u64) {
  (logged, is_redrawn) = each(("A", true), ("B", false))
  rows: List<Text> = ["1,1,writ,{logged}", "2,10,appeal,B,1,,,Acme"]
  docket = court([on_leave("A"), `"B"`], rows, by: ["party"], redrawn: true)
  redrawn = Tally { evidence: [[1, 0], [0, 1]], set_aside: [0, 0], groups: [[0, 1]] }
  followed = Tally { evidence: [[0, 1], [0, 0]], set_aside: [0, 1], groups: [[0, 0]] }
  expect Tally.actual(docket) == if is_redrawn { redrawn } else { followed }
  expect tallies(docket, seed, 1)[0]
    == if replay(docket, seed, 0)[0] == 0 { redrawn } else { followed }
}

test "it's set aside in every run if the log gave its earlier case to nobody" (seed: u64) {
  docket = court([on_leave("A"), `"B"`], ["1,1,writ,", "2,10,appeal,B,1"], redrawn: true)
  expect Tally.actual(docket) == Tally { evidence: [[0, 0], [0, 0]], set_aside: [0, 1] }
  expect tallies(docket, seed, 1)[0].evidence == [[0, 0], [0, 0]]
}
