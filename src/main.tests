// These tests run the real main on a simulated machine.
import server/scenarios { CommandResult, run_command, write_file }

const two_judges = `{"case_types": [{"name": "writ"}], "judges": [{"code": "A"}, {"code": "B"}]}`

const header = "case,date,type,judge,follows,recused\n"
const two_cases = "{header}1,2026-01-05,writ,A,,\n2,2026-01-06,writ,A,1,\n"

fn with_tool(scene: fn()) {
  scenarios.run(main, autostart: false, files: [("rules", two_judges), ("log", two_cases)], scene)
}

fn refusal(message: Str) -> CommandResult {
  CommandResult { exit_code: 2, stderr: "lottery: {message}\n" }
}

test "the counts are printed as CSV" with scenarios {
  with_tool(() => {
    write_file("log", two_cases.replace("writ,A,,", "writ,B,,A"))
    counts = """
      replay,type,A,B
      actual,writ,0,1
      actual,,1,0
      0,writ,0,1
      0,,0,1

      """

    expect run_command("rules log --counts --replays 1") == CommandResult { stdout: counts }
    expect run_command("rules log --counts --replays 0").exit_code == 2
  })
}

test "bad rules are refused, with the place and the reason" with scenarios {
  with_tool(() => {
    expect run_command("absent log") == refusal("absent: no such file or folder")
    write_file("bad", two_judges.replace(`"B"`, `"A"`))
    expect run_command("bad log") == refusal("bad: the judge A is listed twice")
    write_file("bad", two_judges.replace(`"B"`, `"B", "share": 0`))
    expect run_command("bad log") == refusal(`bad: "judges[1].share": must be 1 to 100`)
  })
}

test "a bad log is refused, with the place and the reason" with scenarios {
  with_tool(() => {
    expect run_command("rules absent") == refusal("absent: no such file or folder")
    write_file("bad", two_cases.replace("A,1", "C,1"))
    expect run_command("rules bad") == refusal("bad: line 3: the rules have no judge C")
  })
}
