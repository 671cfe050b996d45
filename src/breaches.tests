import ./case_log { Link }
import ./courts { any_court, court, on_leave }
import ./plain

fn faults(judges: [Text], rows: [Text], more: Str = "") -> List<(Int, Fault)> {
  find(court(judges, rows, more)).map(breach => (breach.case, breach.fault))
}

test "a case can't go to an ineligible judge, or to nobody while someone is eligible" {
  judges: List<Text> = [on_leave("A"), `"B", "hears": ["writ"]`]
  rows: List<Text> = ["0,1,writ,A,,,A", "1,1,appeal,B", "2,10,writ,A", "3,10,writ,", "4,10,appeal,"]
  expect faults(judges, rows) == [
    (0, :ineligible(:recused)),
    (1, :ineligible(:other_type)),
    (2, :ineligible(:on_leave)),
    (3, :unassigned),
  ]
}

test "a related case has to follow, unless its judge can't take it" {
  rows: List<Text> = [
    "0,1,writ,A", "1,1,writ,B,0", "2,1,writ,A,old,B", "3,10,writ,B,0", "4,20,writ,B,3",
  ]
  expect faults([on_leave("A"), `"B"`], rows) == [(1, :did_not_follow(0)), (2, :did_not_follow(1))]
}

test "a judge who's past the limit can't be drawn, but still gets related cases" {
  rows: List<Text> = ["0,1,writ,A", "1,1,writ,A", "2,1,writ,A", "3,1,writ,A,0", "4,1,writ,A,,,B"]
  expect faults([`"A"`, `"B"`], rows, `, "workload": {"slow_after": 0, "stop_after": 1}`)
    == [(2, :too_far_ahead(200))]
}

test "another judge's recusal is no excuse for not following" {
  rows: List<Text> = ["0,1,writ,A", "1,1,writ,B,0,,C"]
  expect faults([`"A"`, `"B"`, `"C"`], rows) == [(1, :did_not_follow(0))]
}

const strict = `, "workload": {"slow_after": 0, "stop_after": 1}`

test "a related case that has to be drawn can't go to a judge who's past the limit" {
  rows: List<Text> = ["0,1,appeal,A", "1,1,writ,A,old,C,C"]
  expect faults([`"A"`, `"B"`, `"C"`], rows, strict) == [(1, :too_far_ahead(300))]
}

test "a case that a judge got while ineligible still adds to their balance" {
  rows: List<Text> = ["0,1,appeal,A,,,A", "1,1,writ,A"]
  expect faults([`"A"`, `"B"`], rows, strict)
    == [(0, :ineligible(:recused)), (1, :too_far_ahead(300))]
}

// To a replay, an anchored case follows one from before the log, so it's written that way.
fn with_replayed_log(docket: Docket, seed: u64) -> Docket {
  judges = plain.replay(docket, seed, 0)
  var log = docket.log
  for id, edit case in log.cases {
    case.judge = judges[id]
    if docket.anchored[id] {
      case.follows = docket.log.earlier_judge(case).map(judge => Link.before_log(u32(judge)))
    }
  }

  Docket.new(docket.rules, log)
}

test "a year that was assigned by the rules has no breaches" (court_seed: u64, seed: u64) {
  // The first replay's balances go by the misassigned cases of the made-up log, but it has none.
  once = with_replayed_log(any_court(court_seed), seed)
  expect find(once).all(breach => breach.fault is :too_far_ahead(_))
  expect find(with_replayed_log(once, seed)).is_empty()
}

test "a year has no breaches exactly when some replay gives it" {
  // Every way of assigning three cases is tried.
  [a, b, c] = [each("A", "B", "C", ""), each("A", "B", "C", ""), each("A", "B", "C", "")]
  docket = court(
    [`"A"`, `"B", "share": 50`, on_leave("C")],
    ["0,1,writ,{a}", "1,10,writ,{b},0", "2,20,writ,{c}"],
    `, "workload": {"slow_after": 1, "stop_after": 1}`,
  )

  logged = docket.log.cases.map(case => case.judge)
  replays = List.filled_by(200, number => plain.replay(docket, 1, number))
  expect find(docket).is_empty() == replays.has(logged)
}
