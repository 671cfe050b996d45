// What's printed, as a report or as CSV, and the exit code.
import server/scenarios { CommandResult, run_command, write_file }
import /src/main { two_cases, with_tool, write_log, write_rules }

test "the report lists unusual shares, breaches and cases with no judge apart" with scenarios {
  with_tool(() => {
    var rows = "a,2026-01-05,writ,B,,,B\nb,2026-01-05,writ,A,a,,\nc,2026-01-05,writ,,,,A B\n"
    for n in 0..20 { rows.add("{n},2026-01-06,writ,A,,,\n") }
    write_log(rows)
    report = """
      Cases: 23. Replays: 99, with seed 1.
        20  drawn by lot, and used as evidence
         1  related to an earlier case, and set aside
         2  given to no eligible judge, and set aside

      Unusual shares: 2 of 2, at level 0.01
        A  writ  20, more than the 10.1 expected  adjusted p = 0.0100
        B  writ  0, fewer than the 9.9 expected   adjusted p = 0.0100

      Rule breaches: 2
        a  2026-01-05  writ  went to B, who was recused
        b  2026-01-05  writ  went to A, but had to follow its earlier case to B

      Cases with no eligible judge: 1
        c  2026-01-05  writ  went to nobody

      Related cases and recusals, taken on trust
        judge  related  with a recusal  recused
        A            1               0        1
        B            0               1        2

      Shares of writ: 20 drawn
        judge  actual   share  expected  share  95% range  p alone  p adjusted
        A          20  100.0%      10.1  50.6%       6-15   0.0100      0.0100  unusual
        B           0    0.0%       9.9  49.4%       5-14   0.0100      0.0100  unusual

      """

    expect run_command("rules log --replays 99 --level 0.01")
      == CommandResult { exit_code: 1, stdout: report }
  })
}

test "a court with nothing to report exits with 0" with scenarios {
  with_tool(() => {
    result = run_command("rules log --replays 19")
    expect result.exit_code == 0
    expect result.stdout.contains("Unusual shares: 0 of 2, at level 0.05\n\nRule breaches: 0\n")
  })
}

test "a name can't put control characters on the terminal" with scenarios {
  with_tool(() => {
    write_rules([`w\u001b`], [`A\u001b`, "B"])
    write_log("\u{1b},2026-01-05,w\u{1b},,,,\n2,2026-01-05,w\u{1b},B,,,A\u{1b}\n")
    result = run_command("rules log --replays 19")
    expect result.exit_code == 1 and not result.stdout.contains("\u{1b}")
  })
}

test "the counts are printed as CSV" with scenarios {
  with_tool(() => {
    write_file("log", two_cases.replace("writ,A,,", "writ,B,,A"))
    counts = """
      replay,type,A,B
      actual,writ,0,1
      actual,,1,0
      0,writ,0,1
      0,,0,1

      """

    expect run_command("rules log --counts --replays 1") == CommandResult { stdout: counts }
    expect run_command("rules log --counts --replays 0").exit_code == 2
  })
}
