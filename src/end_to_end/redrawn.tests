// Which cases `--redrawn` adds to the evidence.
import server/scenarios { CommandResult, run_command }
import /src/main {
  away, old_judge, related_add_nothing, with_tool, workload, write_log, write_rules,
}

test "steering of redrawn cases is found just with --redrawn" with scenarios {
  with_tool(() => {
    write_rules(["inquiry"], ["A", "B", "C", old_judge])
    write_log("""
      1,2026-02-01,inquiry,A,,,
      2,2026-02-02,inquiry,B,,,
      3,2026-02-03,inquiry,C,,,
      4,2026-02-04,inquiry,C,,,
      5,2026-02-05,inquiry,A,,,
      6,2026-02-06,inquiry,B,,,
      7,2026-03-07,inquiry,B,25-7,Old,
      8,2026-03-08,inquiry,B,25-8,Old,
      9,2026-03-09,inquiry,B,25-9,Old,
      10,2026-03-10,inquiry,B,25-10,Old,
      11,2026-03-11,inquiry,B,25-11,Old,
      12,2026-03-12,inquiry,B,25-12,Old,
      13,2026-03-13,inquiry,B,25-13,Old,
      14,2026-03-14,inquiry,B,25-14,Old,
      15,2026-03-15,inquiry,B,25-15,Old,
      16,2026-03-16,inquiry,B,25-16,Old,
      17,2026-03-17,inquiry,B,25-17,Old,
      18,2026-03-18,inquiry,B,25-18,Old,
      """)

    report = """
      Cases: 18. Replays: 999, with seed 1.
         6  drawn by lot, and used as evidence
        12  related, but redrawn, and used as evidence
         0  related to an earlier case, and set aside
         0  given to no eligible judge, and set aside

      Unusual shares: 1 of 3, at level 0.05
        B  inquiry  14, more than the 6.0 expected  adjusted p = 0.0010

      Rule breaches: 0

      Cases with no eligible judge: 0

      Related cases and recusals, taken on trust
        judge  related  with a recusal  recused
        A            0               0        0
        B           12               0        0
        C            0               0        0
        Old          0               0        0

      Shares of inquiry: 18 drawn
        judge  actual  share  expected  share  95% range  p alone  p adjusted
        A           2  11.1%       6.1  33.9%       3-10   0.0350      0.0600
        B          14  77.8%       6.0  33.5%       2-10   0.0010      0.0010  unusual
        C           2  11.1%       5.9  32.6%       2-10   0.0410      0.0810

      """

    expect run_command("rules log --replays 999 --redrawn")
      == CommandResult { exit_code: 1, stdout: report }

    without = """
      Cases: 18. Replays: 999, with seed 1.
         6  drawn by lot, and used as evidence
        12  related to an earlier case, and set aside
         0  given to no eligible judge, and set aside

      Unusual shares: 0 of 3, at level 0.05

      Rule breaches: 0

      Cases with no eligible judge: 0

      Related cases and recusals, taken on trust
        judge  related  with a recusal  recused
        A            0               0        0
        B           12               0        0
        C            0               0        0
        Old          0               0        0

      Shares of inquiry: 6 drawn
        judge  actual  share  expected  share  95% range  p alone  p adjusted
        A           2  33.3%       2.1  34.4%        0-4   1.0000      1.0000
        B           2  33.3%       2.0  33.5%        0-4   1.0000      1.0000
        C           2  33.3%       1.9  32.1%        0-4   1.0000      1.0000

      """

    expect run_command("rules log --replays 999") == CommandResult { stdout: without }
  })
}

test "a case is redrawn for leave, recusal or its type" with scenarios {
  with_tool(() => {
    write_rules(
      ["appeal", "tax"],
      [away("A", "03-01", "03-31"), "B", "C", `D, "hears": ["appeal"]`],
    )
    write_log("""
      1,2026-02-28,appeal,A,25-1,A,
      2,2026-03-01,appeal,B,25-1,A,
      3,2026-03-31,appeal,D,25-1,A,
      4,2026-04-01,appeal,A,25-1,A,
      5,2026-04-02,tax,C,25-2,D,
      6,2026-04-03,appeal,C,25-3,B,B
      7,2026-04-04,appeal,B,25-3,B,C
      8,2026-04-05,tax,A,,,
      9,2026-04-06,appeal,C,6,,
      """)

    counts = """
      replay,type,A,B,C,D
      actual,appeal,0,1,1,1
      actual,tax,1,0,1,0
      actual,,2,1,1,0
      0,appeal,0,0,1,2
      0,tax,1,1,0,0
      0,,2,1,1,0
      1,appeal,1,2,0,0
      1,tax,0,1,1,0
      1,,3,1,0,0
      2,appeal,0,1,1,1
      2,tax,2,0,0,0
      2,,2,1,0,1

      """

    expect run_command("rules log --replays 3 --redrawn --counts")
      == CommandResult { stdout: counts }
  })
}

test "a redrawn case that's a breach is set aside, unless it's for a lead" with scenarios {
  with_tool(() => {
    write_rules(["inquiry"], ["A", "B", "C", old_judge], [workload(0, 1)])
    write_log("""
      1,2026-01-05,inquiry,A,25-1,Old,
      2,2026-01-06,inquiry,A,25-2,Old,
      3,2026-01-07,inquiry,A,25-3,Old,
      4,2026-01-08,inquiry,Old,25-4,Old,
      5,2026-01-09,inquiry,,25-5,Old,
      6,2026-01-10,inquiry,,25-6,Old,A B C
      7,2026-01-11,inquiry,B,25-7,C,
      8,2026-01-12,inquiry,C,,,
      """)

    report = """
      Cases: 8. Replays: 199, with seed 1.
        1  drawn by lot, and used as evidence
        3  related, but redrawn, and used as evidence
        4  related to an earlier case, and set aside
        0  given to no eligible judge, and set aside

      Unusual shares: 2 of 3, at level 0.05
        A  inquiry  3, more than the 1.5 expected   adjusted p = 0.0050
        B  inquiry  0, fewer than the 1.0 expected  adjusted p = 0.0200

      Rule breaches: 4
        3  2026-01-07  inquiry  went to A, whose lead of 2.00 was over the limit
        4  2026-01-08  inquiry  went to Old, who doesn't hear this type
        5  2026-01-09  inquiry  went to nobody, though a judge was eligible
        7  2026-01-11  inquiry  went to B, but had to follow its earlier case to C

      Cases with no eligible judge: 1
        6  2026-01-10  inquiry  went to nobody

      Related cases and recusals, taken on trust
        judge  related  with a recusal  recused
        A            3               0        1
        B            1               0        1
        C            0               0        1
        Old          1               0        0

      Shares of inquiry: 4 drawn
        judge  actual  share  expected  share  95% range  p alone  p adjusted
        A           3  75.0%       1.5  37.7%        1-2   0.0050      0.0050  unusual
        B           0   0.0%       1.0  25.1%        1-1   0.0200      0.0200  unusual
        C           1  25.0%       1.5  37.2%        1-2   1.0000      1.0000

      """

    expect run_command("rules log --replays 199 --redrawn")
      == CommandResult { exit_code: 1, stdout: report }
  })
}

test "a redrawn case adds workload only if related cases do" with scenarios {
  with_tool(() => {
    write_rules(["inquiry"], ["A", "B", "C", old_judge], [workload(0, 0), related_add_nothing])
    write_log("""
      1,2026-01-05,inquiry,A,,,
      2,2026-01-06,inquiry,B,25-1,Old,
      3,2026-01-07,inquiry,B,25-2,Old,
      4,2026-01-08,inquiry,B,25-3,Old,
      5,2026-01-09,inquiry,C,,,
      6,2026-01-10,inquiry,B,,,
      """)

    counts = """
      replay,type,A,B,C,Old
      actual,inquiry,1,4,1,0
      actual,,0,0,0,0
      0,inquiry,2,1,3,0
      0,,0,0,0,0
      1,inquiry,4,1,1,0
      1,,0,0,0,0
      2,inquiry,4,1,1,0
      2,,0,0,0,0
      3,inquiry,1,4,1,0
      3,,0,0,0,0

      """

    expect run_command("rules log --replays 4 --redrawn --counts")
      == CommandResult { stdout: counts }
  })
}

test "the summary has the row of redrawn cases even if there are none" with scenarios {
  with_tool(() => {
    write_rules(["inquiry"], ["A", "B", "C", old_judge])
    write_log("""
      1,2026-01-05,inquiry,A,,,
      2,2026-01-06,inquiry,C,,,
      3,2026-01-07,inquiry,A,1,,
      4,2026-01-08,inquiry,B,25-1,B,
      """)

    report = """
      Cases: 4. Replays: 199, with seed 1.
        2  drawn by lot, and used as evidence
        0  related, but redrawn, and used as evidence
        2  related to an earlier case, and set aside
        0  given to no eligible judge, and set aside

      Unusual shares: 0 of 3, at level 0.05

      Rule breaches: 0

      Cases with no eligible judge: 0

      Related cases and recusals, taken on trust
        judge  related  with a recusal  recused
        A            1               0        0
        B            1               0        0
        C            0               0        0
        Old          0               0        0

      Shares of inquiry: 2 drawn
        judge  actual  share  expected  share  95% range  p alone  p adjusted
        A           1  50.0%       0.6  31.2%        0-2   1.0000      1.0000
        B           0   0.0%       0.7  35.7%        0-2   0.5800      0.5800
        C           1  50.0%       0.7  33.2%        0-2   1.0000      1.0000

      """

    expect run_command("rules log --replays 199 --redrawn") == CommandResult { stdout: report }
  })
}

test "redrawn cases count in their groups, and toward --min-cases" with scenarios {
  with_tool(() => {
    write_rules(["inquiry"], ["A", "B", "C", old_judge])
    write_log(
      """
        1,2026-02-01,inquiry,A,,,,Acme
        2,2026-02-02,inquiry,C,,,,Beta
        3,2026-02-03,inquiry,C,,,,Beta
        4,2026-02-04,inquiry,A,,,,
        5,2026-02-05,inquiry,B,,,,Beta
        6,2026-03-06,inquiry,B,25-6,Old,,Acme
        7,2026-03-07,inquiry,B,25-7,Old,,Acme
        8,2026-03-08,inquiry,B,25-8,Old,,Acme
        9,2026-03-09,inquiry,B,25-9,Old,,Acme
        10,2026-03-10,inquiry,A,25-10,A,,Acme
        """,
      ["party"],
    )

    report = """
      Cases: 10. Replays: 399, with seed 1.
        5  drawn by lot, and used as evidence
        4  related, but redrawn, and used as evidence
        1  related to an earlier case, and set aside
        0  given to no eligible judge, and set aside

      Groups of 5 or more drawn cases
        by     groups  cases  left out
        party       1      5         4

      Unusual shares: 0 of 6, at level 0.05

      Rule breaches: 0

      Cases with no eligible judge: 0

      Related cases and recusals, taken on trust
        judge  related  with a recusal  recused
        A            1               0        0
        B            4               0        0
        C            0               0        0
        Old          0               0        0

      Shares of inquiry: 9 drawn
        judge  actual  share  expected  share  95% range  p alone  p adjusted
        A           2  22.2%       3.0  33.7%        0-6   0.5000      0.8500
        B           5  55.6%       3.0  32.9%        0-6   0.1700      0.4925
        C           2  22.2%       3.0  33.4%        1-6   0.7425      0.9550

      Shares of party:Acme: 5 drawn
        judge  actual  share  expected  share  95% range  p alone  p adjusted
        A           1  20.0%       1.7  34.1%        0-4   0.6725      0.9800
        B           4  80.0%       1.6  31.1%        0-4   0.0400      0.1450
        C           0   0.0%       1.7  34.7%        0-4   0.1650      0.3000

      """

    expect run_command("rules log --replays 399 --by party --redrawn")
      == CommandResult { stdout: report }
  })
}

test "a group that the log redrew too little of isn't shown" with scenarios {
  with_tool(() => {
    rows = "1,2026-01-05,writ,{each("A", "B")},,,,Acme\n2,2026-01-06,writ,B,1,,A,Acme\n"
    write_log(rows, ["party"])
    is_redrawn = rows.contains("writ,A")
    command = "rules log --redrawn --by party --min-cases 2 --replays 99"
    report = run_command(command).stdout
    expect report.contains("  {Int(is_redrawn)}  related, but redrawn")
    expect report.lines()[8].words().list()
      == if is_redrawn { ["party", "1", "2", "0"] } else { ["party", "0", "0", "1"] }
    expect report.contains("Unusual shares: 0 of {if is_redrawn { 4 } else { 2 }},")
    expect report.contains("party:Acme") == is_redrawn
    expect run_command("{command} --counts").stdout.count("party:Acme") == 100 * Int(is_redrawn)
  })
}

test "a type that the log redrew none of is hidden, and counts toward the replays" with scenarios {
  with_tool(() => {
    write_rules(["writ", "appeal"], [`A, "hears": ["writ"]`, "B", "C"])
    write_log("""
      1,2026-01-05,writ,B,,,
      2,2026-01-05,writ,C,,,
      3,2026-01-06,appeal,B,1,,
      4,2026-01-06,appeal,C,2,,
      """)

    report = """
      Cases: 4. Replays: 16000, with seed 1.
        2  drawn by lot, and used as evidence
        0  related, but redrawn, and used as evidence
        2  related to an earlier case, and set aside
        0  given to no eligible judge, and set aside

      Unusual shares: 0 of 6, at level 0.001

      Rule breaches: 0

      Cases with no eligible judge: 0

      Related cases and recusals, taken on trust
        judge  related  with a recusal  recused
        A            0               0        0
        B            1               0        0
        C            1               0        0

      Shares of all types: 2 drawn
        judge  actual  share  expected  share  95% range  p alone  p adjusted
        A           0   0.0%       0.7  33.6%        0-2   0.5519      1.0000
        B           1  50.0%       1.0  50.6%        0-2   1.0000      1.0000
        C           1  50.0%       1.0  49.4%        0-2   1.0000      1.0000

      Shares of writ: 2 drawn
        judge  actual  share  expected  share  95% range  p alone  p adjusted
        A           0   0.0%       0.7  33.6%        0-2   0.5519      1.0000
        B           1  50.0%       0.7  33.7%        0-2   1.0000      1.0000
        C           1  50.0%       0.7  32.7%        0-2   1.0000      1.0000

      """

    expect run_command("rules log --level 0.001 --redrawn") == CommandResult { stdout: report }
  })
}
