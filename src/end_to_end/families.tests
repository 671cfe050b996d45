// The limit of ten candidates in a family.
import server/scenarios { CommandResult, run_command }
import /src/main { away, old_judge, with_tool, write_log, write_rules }

test "a large family doesn't clear a judge who got every redrawn case" with scenarios {
  with_tool(() => {
    write_rules(["writ"], [away("A", "12-01", "12-31"), "B", "C", "D", "E", old_judge])
    var rows = ""
    for n in 0..10 {
      rows.add("w{n},2026-01-05,writ,{["A", "B", "C", "D", "E"][n % 5]},,,,\n")
    }

    for n in 0..15 { rows.add("r{n},2026-06-01,writ,E,25-{n},Old,,related\n") }
    for n in 0..60 { rows.add("f{n},2026-12-10,writ,B,w1,,,related\n") }
    write_log(rows, ["kind"])
    report = """
      Cases: 85. Replays: 999, with seed 1.
        10  drawn by lot, and used as evidence
        15  related, but redrawn, and used as evidence
        60  related to an earlier case, and set aside
         0  given to no eligible judge, and set aside

      Groups of 5 or more drawn cases
        by    groups  cases  left out
        kind       1     15        10

      Unusual shares: 2 of 10, at level 0.05
        E  writ          17, more than the 5.3 expected  adjusted p = 0.0030
        E  kind:related  15, more than the 3.4 expected  adjusted p = 0.0010

      Rule breaches: 0

      Cases with no eligible judge: 0

      Related cases and recusals, taken on trust
        judge  related  with a recusal  recused
        A            0               0        0
        B           60               0        0
        C            0               0        0
        D            0               0        0
        E           15               0        0
        Old          0               0        0

      Shares of writ: 25 drawn
        judge  actual  share  expected  share  95% range  p alone  p adjusted
        A           2   8.0%       5.0  20.0%        1-9   0.1210      0.5420
        B           2   8.0%       5.7  22.7%       2-10   0.1140      0.4560
        C           2   8.0%       5.4  21.6%       2-10   0.1250      0.5720
        D           2   8.0%       5.5  21.9%       1-11   0.1250      0.4820
        E          17  68.0%       5.3  21.3%       1-10   0.0010      0.0030  unusual

      Shares of kind:related: 15 drawn
        judge  actual   share  expected  share  95% range  p alone  p adjusted
        A           0    0.0%       3.0  20.0%        0-6   0.0590      0.3200
        B           0    0.0%       3.6  23.8%        0-8   0.0400      0.2010
        C           0    0.0%       3.5  23.1%        0-8   0.0630      0.2890
        D           0    0.0%       3.4  22.9%        0-8   0.0510      0.3030
        E          15  100.0%       3.4  22.9%        0-8   0.0010      0.0010  unusual

      """

    expect run_command("rules log --replays 999 --by kind --redrawn")
      == CommandResult { exit_code: 1, stdout: report }
  })
}

test "only a family's first ten candidates count, whichever of its cases they follow"
    with scenarios {
  with_tool(() => {
    write_rules(["writ", "appeal"], [away("A", "12-01", "12-31"), "B", "C"])
    write_log("""
      1,2026-01-05,writ,A,,,
      2,2026-01-05,writ,A,1,,
      3,2026-12-10,writ,B,1,,C
      4,2026-12-10,appeal,B,1,,
      5,2026-12-10,appeal,B,2,,
      6,2026-12-10,appeal,B,1,,
      7,2026-12-10,appeal,B,2,,
      8,2026-12-10,appeal,B,1,,
      9,2026-12-10,appeal,B,2,,
      10,2026-12-10,appeal,B,1,,
      11,2026-12-10,appeal,B,2,,
      12,2026-12-10,appeal,B,1,,
      13,2026-12-10,appeal,B,2,,
      14,2026-12-10,appeal,C,1,,
      15,2026-12-10,appeal,C,2,,
      """)

    counts = """
      replay,type,A,B,C
      actual,writ,1,0,0
      actual,appeal,0,10,0
      actual,,1,1,2
      0,writ,0,0,1
      0,appeal,0,0,0
      0,,0,1,13
      1,writ,0,0,1
      1,appeal,0,0,0
      1,,0,1,13
      2,writ,0,1,0
      2,appeal,0,0,0
      2,,0,14,0
      3,writ,0,0,1
      3,appeal,0,0,0
      3,,0,1,13
      4,writ,1,0,0
      4,appeal,0,5,5
      4,,1,1,2

      """

    expect run_command("rules log --replays 5 --seed 3 --redrawn --counts")
      == CommandResult { stdout: counts }
  })
}

test "cases that follow the same one from before the log are each a head" with scenarios {
  with_tool(() => {
    write_rules(["writ"], ["A", "B", old_judge])
    var rows = ""
    for n in 1..=12 {
      rows.add("{n},2026-01-05,writ,{if n % 3 == 0 { "B" } else { "A" }},25-1,Old,\n")
    }

    write_log(rows)
    counts = """
      replay,type,A,B,Old
      actual,writ,8,4,0
      actual,,0,0,0
      0,writ,5,7,0
      0,,0,0,0
      1,writ,6,6,0
      1,,0,0,0
      2,writ,6,6,0
      2,,0,0,0

      """

    expect run_command("rules log --replays 3 --seed 2 --redrawn --counts")
      == CommandResult { stdout: counts }
  })
}
