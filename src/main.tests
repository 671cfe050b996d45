// These tests run the real main on a simulated machine.
import server/scenarios { CommandResult, run_command, write_file }

const two_judges = `{"case_types": [{"name": "writ"}], "judges": [{"code": "A"}, {"code": "B"}]}`

fn with_tool(scene: fn()) {
  scenarios.run(main, autostart: false, files: [("rules", two_judges)], scene)
}

fn refusal(message: Str) -> CommandResult {
  CommandResult { exit_code: 2, stderr: "lottery: {message}\n" }
}

test "the rules are read" with scenarios {
  with_tool(() => {
    expect run_command("rules") == CommandResult { stdout: "2 judges\n" }
  })
}

test "bad rules are refused, with the place and the reason" with scenarios {
  with_tool(() => {
    expect run_command("absent") == refusal("absent: no such file or folder")
    write_file("bad", two_judges.replace(`"B"`, `"A"`))
    expect run_command("bad") == refusal("bad: the judge A is listed twice")
    write_file("bad", two_judges.replace(`"B"`, `"B", "share": 0`))
    expect run_command("bad") == refusal(`bad: "judges[1].share": must be 1 to 100`)
  })
}
