// How a breach is replayed.
import server/scenarios { CommandResult, run_command }
import /src/main { away, related_add_nothing, with_tool, workload, write_log, write_rules }

// A and B are drawn in turn, after six cases that went to C in spite of a recusal.
fn write_six_breaches() {
  write_rules(["appeal"], ["A", "B", "C"], [workload(0, 1)])
  var rows = ""
  for n in 1..=6 { rows.add("{n},2026-03-02,appeal,C,,,C\n") }
  for n in 7..=18 {
    rows.add("{n},2026-03-02,appeal,{if n % 2 == 1 { "A" } else { "B" }},,,\n")
  }

  write_log(rows)
}

test "breaches don't make the fair draws after them look unusual" with scenarios {
  with_tool(() => {
    write_six_breaches()
    report = """
      Cases: 18. Replays: 10000, with seed 1.
        12  drawn by lot, and used as evidence
         0  related to an earlier case, and set aside
         6  given to no eligible judge, and set aside

      Unusual shares: 0 of 3, at level 0.05

      Rule breaches: 6
        1  2026-03-02  appeal  went to C, who was recused
        2  2026-03-02  appeal  went to C, who was recused
        3  2026-03-02  appeal  went to C, who was recused
        4  2026-03-02  appeal  went to C, who was recused
        5  2026-03-02  appeal  went to C, who was recused
        6  2026-03-02  appeal  went to C, who was recused

      Cases with no eligible judge: 0

      Related cases and recusals, taken on trust
        judge  related  with a recusal  recused
        A            0               0        0
        B            0               0        0
        C            0               6        6

      Shares of appeal: 12 drawn
        judge  actual  share  expected  share  95% range  p alone  p adjusted
        A           6  50.0%       6.0  49.9%        6-6   1.0000      1.0000
        B           6  50.0%       6.0  49.9%        6-6   1.0000      1.0000
        C           0   0.0%       0.0   0.1%        0-0   1.0000      1.0000

      """

    expect run_command("rules log") == CommandResult { exit_code: 1, stdout: report }
  })
}

test "a breach's workload goes where it went in the log, or nowhere" with scenarios {
  with_tool(() => {
    write_rules(["appeal"], ["A", "B"], [workload(0, 0)])
    write_log("""
      1,2026-03-02,appeal,B,old,A,
      2,2026-03-02,appeal,A,,,
      3,2026-03-02,appeal,,,,B
      4,2026-03-02,appeal,A,,,A B
      5,2026-03-02,appeal,B,,,
      """)

    replays = ["0", "1", "2"].map(n => "{n},appeal,1,1\n{n},,2,0\n").join("")
    expect run_command("rules log --replays 3 --counts")
      == CommandResult { stdout: "replay,type,A,B\nactual,appeal,1,1\nactual,,1,1\n{replays}" }
  })
}

test "a breach for too large a lead is replayed like any draw" with scenarios {
  with_tool(() => {
    write_rules(["appeal"], ["A", "B"], [workload(0, 0)])
    write_log([1, 2, 3, 4].map(n => "{n},2026-03-02,appeal,A,,,\n").join(""))
    replays = "0,appeal,2,2\n0,,0,0\n1,appeal,2,2\n1,,0,0\n"
    expect run_command("rules log --replays 2 --counts")
      == CommandResult { stdout: "replay,type,A,B\nactual,appeal,4,0\nactual,,0,0\n{replays}" }
  })
}

test "breaches are replayed by share and pool, and count among what's taken on trust"
    with scenarios {
  with_tool(() => {
    write_rules(
      [`appeal, "weight": 2`, `writ, "pool": "urgent"`],
      [away(`A, "share": 50`, "03-02", "03-02"), "B", `C, "hears": ["appeal"]`],
      [workload(1, 4), related_add_nothing],
    )

    write_log("""
      1,2026-03-02,appeal,A,,,
      2,2026-03-02,writ,C,,,
      3,2026-03-02,appeal,B,,,
      4,2026-03-03,appeal,A,1,,
      5,2026-03-03,appeal,C,3,,
      6,2026-03-03,appeal,C,,,
      7,2026-03-03,writ,B,,,
      8,2026-03-03,appeal,C,,,B B
      9,2026-03-03,appeal,B,,,
      """)

    report = """
      Cases: 9. Replays: 999, with seed 1.
        5  drawn by lot, and used as evidence
        2  related to an earlier case, and set aside
        2  given to no eligible judge, and set aside

      Unusual shares: 0 of 8, at level 0.05

      Rule breaches: 3
        1  2026-03-02  appeal  went to A, who was on leave
        2  2026-03-02  writ    went to C, who doesn't hear this type
        5  2026-03-03  appeal  went to C, but had to follow its earlier case to B

      Cases with no eligible judge: 0

      Related cases and recusals, taken on trust
        judge  related  with a recusal  recused
        A            1               0        0
        B            0               0        1
        C            1               1        0

      Shares of all types: 5 drawn
        judge  actual  share  expected  share  95% range  p alone  p adjusted
        A           0   0.0%       0.4   7.7%        0-1   1.0000      1.0000
        B           3  60.0%       2.3  46.3%        1-4   0.5520      1.0000
        C           2  40.0%       2.3  46.0%        1-3   1.0000      1.0000

      Shares of appeal: 4 drawn
        judge  actual  share  expected  share  95% range  p alone  p adjusted
        A           0   0.0%       0.1   1.4%        0-1   1.0000      1.0000
        B           2  50.0%       1.6  41.1%        1-3   1.0000      1.0000
        C           2  50.0%       2.3  57.5%        1-3   1.0000      1.0000

      Shares of writ: 1 drawn
        judge  actual   share  expected  share  95% range  p alone  p adjusted
        A           0    0.0%       0.3  33.1%        0-1   1.0000      1.0000
        B           1  100.0%       0.7  66.9%        0-1   1.0000      1.0000

      """

    expect run_command("rules log --replays 999") == CommandResult { exit_code: 1, stdout: report }
  })
}
