// The table of related cases and recusals, which are taken on trust.
import server/scenarios { CommandResult, run_command }
import /src/main { with_tool, write_log, write_rules }

test "steering by recusals gets a clean report, which shows whose to check" with scenarios {
  with_tool(() => {
    write_rules(["appeal"], ["A", "B", "C"])
    var rows = ""
    for n in 1..=12 { rows.add("{n},2026-03-02,appeal,A,,,B C\n") }
    write_log("{rows}13,2026-03-02,appeal,A,1,,\n14,2026-03-02,appeal,B,old,B,C\n")
    report = """
      Cases: 14. Replays: 99, with seed 1.
        12  drawn by lot, and used as evidence
         2  related to an earlier case, and set aside
         0  given to no eligible judge, and set aside

      Unusual shares: 0 of 3, at level 0.05

      Rule breaches: 0

      Cases with no eligible judge: 0

      Related cases and recusals, taken on trust
        judge  related  with a recusal  recused
        A            1              12        0
        B            1               1       12
        C            0               0       13

      Shares of appeal: 12 drawn
        judge  actual   share  expected   share  95% range  p alone  p adjusted
        A          12  100.0%      12.0  100.0%      12-12   1.0000      1.0000
        B           0    0.0%       0.0    0.0%        0-0   1.0000      1.0000
        C           0    0.0%       0.0    0.0%        0-0   1.0000      1.0000

      """

    expect run_command("rules log --replays 99") == CommandResult { stdout: report }
  })
}

test "that table is there just if some case is related or has a recusal, whoever got it"
    with scenarios {
  with_tool(() => {
    (cells, has_table) = each(("B,,,", false), ("B,,, ", false), (",1,,", true), (",,,A B", true))
    write_log("1,2026-01-05,writ,A,,,\n2,2026-01-05,writ,{cells}\n")
    report = run_command("rules log --replays 19").stdout
    expect report.contains("Shares of writ") and report.contains("taken on trust") == has_table
  })
}
