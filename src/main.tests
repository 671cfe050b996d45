// Helpers for the tests in end_to_end/, which run the real main on a simulated machine. That folder
// has a file for each topic.
import server/scenarios { CommandResult, write_file }

pub const two_judges =
  `{"case_types": [{"name": "writ"}], "judges": [{"code": "A"}, {"code": "B"}]}`

// A log may leave out `earlier_judge`, as these do.
pub const short_header = "case,date,type,judge,follows,recused\n"
pub const two_cases = "{short_header}1,2026-01-05,writ,A,,\n2,2026-01-06,writ,A,1,\n"

pub fn with_tool(scene: fn()) {
  scenarios.run(main, autostart: false, files: [("rules", two_judges), ("log", two_cases)], scene)
}

pub fn refusal(message: Str) -> CommandResult {
  CommandResult { exit_code: 2, stderr: "lottery: {message}\n" }
}

// Each type and each judge is a name, which may have a comma and more of its fields after it.
// `more` is the other fields of the rules.
pub fn write_rules(types: [Text], judges: [Text], more: [Text] = []) {
  lists: List<Text> = [list_of("case_types", "name", types), list_of("judges", "code", judges)]
  write_file("rules", "\{{(lists + more).join(", ")}}")
}

fn list_of(field: Str, key: Str, entries: [Text]) -> Text {
  objects = entries.map(entry => {
    name = entry.cut(',').0
    "\{\"{key}\": \"{name}\"{entry[name.size..]}}"
  })

  "\"{field}\": [{objects.join(", ")}]"
}

// A judge who's on leave for these days of 2026.
pub fn away(judge: Str, from: Str, to: Str) -> Text {
  judge + `, "leave": [{"from": "2026-` + from + `", "to": "2026-` + to + `"}]`
}

// A judge who has left the court.
pub const old_judge = `Old, "hears": []`

pub fn workload(slow_after: Int, stop_after: Int) -> Text {
  `"workload": {"slow_after": ` + "{slow_after}" + `, "stop_after": ` + "{stop_after}}"
}

pub const related_add_nothing = `"related_cases_add_workload": false`

// The rows have these columns, and then any others.
pub fn write_log(rows: Str, other_columns: [Text] = []) {
  header: List<Text> = ["case,date,type,judge,follows,earlier_judge,recused"]
  write_file("log", "{(header + other_columns).join(",")}\n{rows}")
}

// Writes a court whose judges are J0, J1 and so on, and whose types are t0, t1 and so on. Each case
// is a type and a judge.
pub fn write_numbered_court(judges: Size, types: Size, cases: [(Int, Int)]) {
  write_rules(List<Text>.filled_by(types, n => "t{n}"), List<Text>.filled_by(judges, n => "J{n}"))
  var rows = ""
  for n, (case_type, judge) in cases { rows.add("{n},2026-01-05,t{case_type},J{judge},,,\n") }
  write_log(rows)
}
