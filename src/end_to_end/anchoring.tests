// The related cases that go by the log's judge in every run, after a recusal or a breach.
import server/scenarios { CommandResult, run_command }
import /src/main { old_judge, with_tool, workload, write_log, write_rules }

test "judges who are recused from reviewing their own cases aren't accused" with scenarios {
  with_tool(() => {
    codes: List<Text> = ["A", "B", "C", "D", "E", "F"]
    write_rules(["writ", "review"], codes)
    var rows = ""
    for n in 0..24 { rows.add("w{n},2026-01-05,writ,{codes[n % 6]},,,\n") }
    for n in 0..24 {
      rows.add("r{n},2026-06-01,review,{codes[(n + 1) % 6]},w{n},,{codes[n % 6]}\n")
    }

    write_log(rows)
    report = """
      Cases: 48. Replays: 999, with seed 1.
        24  drawn by lot, and used as evidence
        24  related, but redrawn, and used as evidence
         0  related to an earlier case, and set aside
         0  given to no eligible judge, and set aside

      Unusual shares: 0 of 18, at level 0.05

      Rule breaches: 0

      Cases with no eligible judge: 0

      Related cases and recusals, taken on trust
        judge  related  with a recusal  recused
        A            4               4        4
        B            4               4        4
        C            4               4        4
        D            4               4        4
        E            4               4        4
        F            4               4        4

      Shares of all types: 48 drawn
        judge  actual  share  expected  share  95% range  p alone  p adjusted
        A           8  16.7%       8.0  16.6%       3-13   1.0000      1.0000
        B           8  16.7%       8.2  17.0%       3-14   1.0000      1.0000
        C           8  16.7%       8.1  16.8%       3-14   1.0000      1.0000
        D           8  16.7%       8.0  16.8%       4-13   1.0000      1.0000
        E           8  16.7%       7.9  16.4%       3-13   1.0000      1.0000
        F           8  16.7%       7.9  16.4%       3-13   1.0000      1.0000

      Shares of writ: 24 drawn
        judge  actual  share  expected  share  95% range  p alone  p adjusted
        A           4  16.7%       4.0  16.7%        1-8   1.0000      1.0000
        B           4  16.7%       4.2  17.3%        1-8   1.0000      1.0000
        C           4  16.7%       4.0  16.5%        1-8   1.0000      1.0000
        D           4  16.7%       4.1  16.9%        1-8   1.0000      1.0000
        E           4  16.7%       3.9  16.3%        1-8   1.0000      1.0000
        F           4  16.7%       3.9  16.3%        1-8   1.0000      1.0000

      Shares of review: 24 drawn
        judge  actual  share  expected  share  95% range  p alone  p adjusted
        A           4  16.7%       4.0  16.6%        1-8   1.0000      1.0000
        B           4  16.7%       4.0  16.6%        1-8   1.0000      1.0000
        C           4  16.7%       4.1  17.1%        1-8   1.0000      1.0000
        D           4  16.7%       4.0  16.6%        1-8   1.0000      1.0000
        E           4  16.7%       3.9  16.4%        1-8   1.0000      1.0000
        F           4  16.7%       4.0  16.6%        1-8   1.0000      1.0000

      """

    expect run_command("rules log --replays 999 --redrawn") == CommandResult { stdout: report }
  })
}

test "a case is drawn in every replay if the log's judge of its earlier case is recused"
    with scenarios {
  with_tool(() => {
    write_rules(["writ", "review"], ["A", "B", "C"])
    write_log("""
      1,2026-01-05,writ,A,,,
      2,2026-01-05,review,B,1,,A
      3,2026-01-05,review,C,1,,A
      4,2026-01-05,review,B,1,,A
      5,2026-01-05,review,A,1,,C
      """)

    counts = """
      replay,type,A,B,C
      actual,writ,1,0,0
      actual,review,0,0,0
      actual,,1,2,1
      0,writ,0,1,0
      0,review,0,0,0
      0,,0,2,2
      1,writ,0,0,1
      1,review,0,0,0
      1,,0,4,0
      2,writ,0,0,1
      2,review,0,0,0
      2,,1,3,0
      3,writ,0,0,1
      3,review,0,0,0
      3,,1,0,3
      4,writ,0,0,1
      4,review,0,0,0
      4,,0,4,0
      5,writ,1,0,0
      5,review,0,0,0
      5,,1,1,2

      """

    expect run_command("rules log --replays 6 --counts") == CommandResult { stdout: counts }
  })
}

test "the cases that follow a breach don't make fair shares unusual" with scenarios {
  with_tool(() => {
    write_rules(["writ"], ["A", "B", "C"], [workload(1, 2)])
    var rows = "x,2026-01-05,writ,A,,,A\n"
    for n in 0..10 { rows.add("f{n},2026-01-05,writ,A,x,,\n") }
    for n, code in "{"BC".repeat(11)}ABCABC".char_list() {
      rows.add("w{n},2026-01-05,writ,{code},,,\n")
    }

    write_log(rows)
    report = """
      Cases: 39. Replays: 999, with seed 1.
        28  drawn by lot, and used as evidence
        10  related to an earlier case, and set aside
         1  given to no eligible judge, and set aside

      Unusual shares: 0 of 3, at level 0.05

      Rule breaches: 1
        x  2026-01-05  writ  went to A, who was recused

      Cases with no eligible judge: 0

      Related cases and recusals, taken on trust
        judge  related  with a recusal  recused
        A           10               1        1
        B            0               0        0
        C            0               0        0

      Shares of writ: 28 drawn
        judge  actual  share  expected  share  95% range  p alone  p adjusted
        A           2   7.1%       2.1   7.4%        1-3   1.0000      1.0000
        B          13  46.4%      13.0  46.3%      12-14   1.0000      1.0000
        C          13  46.4%      13.0  46.3%      12-14   1.0000      1.0000

      """

    expect run_command("rules log --replays 999") == CommandResult { exit_code: 1, stdout: report }
  })
}

test "a case goes by the log's judge of the breach that it follows, or is drawn if it had none"
    with scenarios {
  with_tool(() => {
    write_rules(["inquiry"], ["A", "B", "C", old_judge])
    write_log("""
      1,2026-01-05,inquiry,Old,,,A B C
      2,2026-01-05,inquiry,A,1,,
      3,2026-01-05,inquiry,A,1,,
      4,2026-01-05,inquiry,,,,
      5,2026-01-05,inquiry,B,4,,
      6,2026-01-05,inquiry,C,,,C
      7,2026-01-05,inquiry,C,6,,
      8,2026-01-05,inquiry,C,7,,
      """)

    counts = """
      replay,type,A,B,C,Old
      actual,inquiry,2,0,0,0
      actual,,0,1,3,1
      0,inquiry,0,0,2,0
      0,,1,2,2,0
      1,inquiry,2,0,0,0
      1,,2,1,2,0
      2,inquiry,1,1,0,0
      2,,2,1,2,0
      3,inquiry,0,1,1,0
      3,,1,1,3,0

      """

    expect run_command("rules log --replays 4 --redrawn --counts")
      == CommandResult { stdout: counts }
  })
}

test "the cases that follow a breach for too large a lead aren't anchored" with scenarios {
  with_tool(() => {
    write_rules(["writ"], ["A", "B"], [workload(0, 0)])
    write_log("""
      1,2026-01-05,writ,A,,,B
      2,2026-01-05,writ,A,,,
      3,2026-01-05,writ,A,2,,
      4,2026-01-05,writ,A,2,,
      """)

    counts = """
      replay,type,A,B
      actual,writ,2,0
      actual,,2,0
      0,writ,1,1
      0,,0,2
      1,writ,1,1
      1,,0,2

      """

    expect run_command("rules log --replays 2 --counts") == CommandResult { stdout: counts }
  })
}
