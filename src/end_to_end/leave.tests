// What a judge is credited for a leave.
import server/scenarios { CommandResult, run_command }
import /src/main { with_tool, workload, write_log, write_rules }

test "where leaves overlap, a day is credited if any of them needn't be made up" with scenarios {
  with_tool(() => {
    to_make_up = `{"from": "2026-03-02", "to": "2026-03-05", "make_up": true}`
    excused = `{"from": "2026-03-04", "to": "2026-03-05"}`
    write_rules(
      ["writ"],
      [`A, "leave": ` + "[{to_make_up}, {excused}]", `B, "opening_balances": {"main": 1}`],
      [workload(0, 0)],
    )

    write_log("""
      1,2026-03-02,writ,B,,,
      2,2026-03-03,writ,B,,,
      3,2026-03-04,writ,B,,,
      4,2026-03-05,writ,B,,,
      5,2026-03-06,writ,A,,,
      6,2026-03-06,writ,A,,,
      7,2026-03-06,writ,A,,,
      8,2026-03-06,writ,A,,,
      9,2026-03-06,writ,B,,,
      """)

    counts = """
      replay,type,A,B
      actual,writ,4,5
      actual,,0,0
      0,writ,4,5
      0,,0,0
      1,writ,4,5
      1,,0,0
      2,writ,4,5
      2,,0,0

      """

    expect run_command("rules log --replays 3 --counts --plain") == CommandResult { stdout: counts }
  })
}
