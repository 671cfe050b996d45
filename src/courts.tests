// Courts for the other tests.
import ./case_log
import ./docket { Docket }
import ./rules

// A court that hears writs, which weigh 1, and appeals, which weigh 3. `more` is the rest of its
// rules. A row of the log is `case,date,type,judge,follows,earlier_judge,recused`, where the date
// is a day of January.
pub fn court(judges: [Text], rows: [Text], more: Str = "") -> Docket {
  types = `[{"name": "writ"}, {"name": "appeal", "weight": 3}]`
  written = judges.map(judge => `{"code": ` + judge + "}").join(", ")
  parsed = rules.parse(`{"case_types": ` + types + `, "judges": [` + written + "]" + more + "}")

  var log = "case,date,type,judge,follows,earlier_judge,recused\n"
  for row in rows {
    var cells = row.split(',').map(cell => "{cell}")
    cells[1] = "2026-01-{cells[1].pad_start(2, '0')}"
    cells.grow_to(7, "")
    log.add("{cells.join(",")}\n")
  }

  Docket.new(parsed, case_log.parse(log, parsed))
}

// A judge who's on leave from the 10th of January to the 19th.
pub fn on_leave(code: Str, make_up: Bool = false) -> Text {
  `"` + code + `", "leave": [{"from": "2026-01-10", "to": "2026-01-19", "make_up": ` + "{make_up}}]"
}
