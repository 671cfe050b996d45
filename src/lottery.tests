import ./courts { court }

test "a chance is full up to slow_after, and gone after stop_after" {
  workload = Workload { slow_after: 1, stop_after: 1.03 }
  expect [0, 100, 101, 102, 103, 104, 999].map(lead => tickets(workload, 50, lead))
    == [200, 200, 150, 100, 50, 0, 0]
  expect tickets(none, 50, 999) == 50
}

test "the rolls are divided in proportion to the tickets" {
  quarter = u32(1) << 30
  expect [0, quarter - 1, quarter, u32.max_value()].map(roll => winner([0, 1, 0, 3, 0], roll))
    == [1, 1, 3, 3]
}

test "a lead is measured from the least loaded eligible judge" {
  docket = court(
    [`"A"`, `"B", "share": 50`, `"C", "opening_balances": {"main": 2}`],
    ["1,1,appeal", "2,1,writ,,,,A"],
  )

  var balances = Balances.opening(docket, proof_only([]))
  balances.end_case(docket, 0, 1, proof_only([]))
  expect [0, 1].map(id => docket.entry(id).eligible.map(judge => balances.lead(docket, id, judge)))
    == [[0, 600, 200], [400, 0]]
}

test "the rules say whether a related case adds workload" {
  adds = each(true, false)
  docket =
    court([`"A"`], ["1,1,writ", "2,1,appeal,,1"], `, "related_cases_add_workload": ` + "{adds}")
  expect [0, 1].map(id => docket.entry(id).weight(docket.rules))
    == [100, if adds { 300 } else { 0 }]
}
