import ./courts { busy_court, court, on_leave }

fn credits(judges: [Text], rows: [Text]) -> List<Credit> { court(judges, rows).credits }

test "a judge is credited once, on their return, with the others' average" {
  rows: List<Text> = ["1,9,writ", "2,10,writ", "3,19,appeal", "4,20,writ", "5,21,writ"]

  // Four points were divided over one and a half loads.
  expect credits([on_leave("A"), `"B"`, `"C", "share": 50`], rows)
    == [Credit { date: Date { year: 2026, month: 1, day: 20 }, pool: 0, judge: 0, amount: 266 }]
  expect credits([on_leave("A", make_up: true), `"B"`], rows).is_empty()
}

test "there's no credit for a case that the judge couldn't have got, or that nobody did" {
  judges: List<Text> = [on_leave("A") + `, "hears": ["writ"]`, `"B"`]
  rows: List<Text> = ["1,10,appeal", "2,10,writ,,,,A", "3,10,writ,,,,B", "4,20,writ"]
  expect credits(judges, rows).is_empty()
}

test "a credit can be as large as the rules allow" {
  docket = busy_court(court([`"A", "share": 1`, on_leave("B")], []), 1_000_000, 100_000)
  expect docket.credits.map(credit => credit.amount) == [100_000 * 100_000_000 * 100]
}
