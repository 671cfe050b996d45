fn with_judges(judges: Str) -> Rules {
  types = `[{"name": "appeal", "weight": 2.5}, {"name": "writ", "pool": "urgent"}, {"name": "tax"}]`
  parse(`{"case_types": ` + types + `, "judges": [` + judges + "]}")
}

fn day(text: Str) -> Date { Date.read(text) else panic("that's a date") }

test "what's left out takes its default" {
  rules = with_judges(`{"code": "A"}`)
  expect rules.workload is none and rules.related_cases_add_workload
  expect rules.pools == ["main", "urgent"]
  expect rules.case_types.map(it => (it.weight.units, it.pool)) == [(250, 0), (100, 1), (100, 0)]
  expect rules.judges
    == [Judge { code: "A", share: 100, hears: [0, 1, 2], leave: [], opening_balances: [0, 0] }]
}

test "names become positions" {
  rules = with_judges(`{"code": "A", "hears": ["tax"], "opening_balances": {"urgent": 1.25}}`)
  expect rules.judges[0].hears == [2] and rules.judges[0].opening_balances == [0, 1.25]
}

test "a leave includes its first and last days" {
  rules = with_judges(`{"code": "A", "leave": [{"from": "2026-02-27", "to": "2026-03-01"}]}`)
  days = day("2026-02-26").through(day("2026-03-02"))
  expect days.map(date => rules.judges[0].is_on_leave(date)) == [false, true, true, true, false]
}

test "a leave needn't be made up, unless it says so" {
  rules = with_judges(`{"code": "A", "leave": [{"from": "2026-02-27", "to": "2026-03-01"}]}`)
  expect not rules.judges[0].leave[0].make_up
}

test "a name that's repeated or unknown is refused" {
  expect with_judges(`{"code": "A"}, {"code": "A"}`) fails :repeated_judge("A")
  expect with_judges(`{"code": "A", "hears": ["x"]}`) fails :unknown_type("A", "x")
  expect with_judges(`{"code": "A", "opening_balances": {"x": 1}}`) fails :unknown_pool("A", "x")
  expect parse(`{"case_types": [{"name": "x"}, {"name": "x"}], "judges": []}`) fails :repeated_type(
    "x"
  )
}

test "a misspelled field or an impossible value is refused" {
  judge = each(
    `{"code": "A", "shares": 50}`,
    `{"code": "A", "share": 0}`,
    `{"code": "A", "share": 101}`,
    `{"code": "A B"}`,
    `{"code": ""}`,
    `{"code": "A", "opening_balances": {"main": -1}}`,
    `{"code": "A", "opening_balances": {"main": 0.001}}`,
    `{"code": "A", "leave": [{"from": "2026-03-02", "to": "2026-03-01"}]}`,
  )
  expect with_judges(judge) fails json.Error { .. }
}

test "a chance can't stop before it slows" {
  expect parse(
    `{"case_types": [], "judges": [], "workload": {"slow_after": 2, "stop_after": 1}}`
  ) fails json.Error { .. }
}
