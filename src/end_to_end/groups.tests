// `--by` and `--min-cases`.
import server/scenarios { CommandResult, run_command }
import /src/main {
  away, refusal, with_tool, workload, write_log, write_numbered_court, write_rules,
}

// A, B and C take turns, and so A gets all of Acme's cases.
fn write_parties() {
  write_rules(["appeal"], ["A", "B", "C"])
  parties = "Acme,Banco,Banco,Acme,,,Acme,Costa,Banco,Acme,Banco,,"
    + "Acme,,Costa,Acme,Banco,,Acme,,Banco,Acme,,"
  var rows = ""
  for n, party in parties.split(',').list() {
    rows.add("{n + 1},2026-03-{(n + 1).zero_pad(2)},appeal,{["A", "B", "C"][n % 3]},,,,{party}\n")
  }

  write_log("{rows}25,2026-03-25,appeal,A,1,,,Acme\n", ["party"])
}

test "one party's steering is found, though the totals are even" with scenarios {
  with_tool(() => {
    write_parties()
    report = """
      Cases: 25. Replays: 999, with seed 1.
        24  drawn by lot, and used as evidence
         1  related to an earlier case, and set aside
         0  given to no eligible judge, and set aside

      Groups of 5 or more drawn cases
        by     groups  cases  left out
        party       2     14        10

      Unusual shares: 1 of 9, at level 0.05
        A  party:Acme  8, more than the 2.7 expected  adjusted p = 0.0010

      Rule breaches: 0

      Cases with no eligible judge: 0

      Related cases and recusals, taken on trust
        judge  related  with a recusal  recused
        A            1               0        0
        B            0               0        0
        C            0               0        0

      Shares of appeal: 24 drawn
        judge  actual  share  expected  share  95% range  p alone  p adjusted
        A           8  33.3%       8.2  34.0%       4-13   1.0000      1.0000
        B           8  33.3%       8.0  33.4%       3-13   1.0000      1.0000
        C           8  33.3%       7.8  32.6%       4-12   1.0000      1.0000

      Shares of party:Acme: 8 drawn
        judge  actual   share  expected  share  95% range  p alone  p adjusted
        A           8  100.0%       2.7  33.8%        0-5   0.0010      0.0010  unusual
        B           0    0.0%       2.7  34.0%        0-6   0.0610      0.2160
        C           0    0.0%       2.6  32.1%        0-5   0.0670      0.2650

      Shares of party:Banco: 6 drawn
        judge  actual  share  expected  share  95% range  p alone  p adjusted
        A           0   0.0%       2.0  33.0%        0-4   0.1050      0.5050
        B           3  50.0%       2.0  34.0%        0-5   0.3990      0.9850
        C           3  50.0%       2.0  33.0%        0-4   0.3910      0.9690

      """

    expect run_command("rules log --by party --replays 999")
      == CommandResult { exit_code: 1, stdout: report }
  })
}

test "a group's share can be undecided, and counts toward the replays asked for" with scenarios {
  with_tool(() => {
    write_parties()
    report = """
      Cases: 25. Replays: 19, with seed 5.
        24  drawn by lot, and used as evidence
         1  related to an earlier case, and set aside
         0  given to no eligible judge, and set aside

      Groups of 2 or more drawn cases
        by     groups  cases  left out
        party       3     16         8

      Unusual shares: 0 of 12, at level 0.05

      Undecided shares, beyond every replay: 2. Use --replays 480
        A  party:Acme  8, more than the 3.5 expected   adjusted p = 0.1500
        B  party:Acme  0, fewer than the 2.5 expected  adjusted p = 0.3500

      Rule breaches: 0

      Cases with no eligible judge: 0

      Related cases and recusals, taken on trust
        judge  related  with a recusal  recused
        A            1               0        0
        B            0               0        0
        C            0               0        0

      Shares of appeal: 24 drawn
        judge  actual  share  expected  share  95% range  p alone  p adjusted
        A           8  33.3%       9.1  37.7%       5-13   0.6500      1.0000
        B           8  33.3%       7.5  31.1%       4-11   1.0000      1.0000
        C           8  33.3%       7.5  31.1%       4-10   1.0000      1.0000

      Shares of party:Acme: 8 drawn
        judge  actual   share  expected  share  95% range  p alone  p adjusted
        A           8  100.0%       3.5  44.1%        0-6   0.0500      0.1500  undecided
        B           0    0.0%       2.5  31.6%        1-5   0.0500      0.3500  undecided
        C           0    0.0%       1.9  24.3%        0-4   0.3000      0.8500

      Shares of party:Banco: 6 drawn
        judge  actual  share  expected  share  95% range  p alone  p adjusted
        A           0   0.0%       2.1  34.2%        0-5   0.1500      0.7000
        B           3  50.0%       1.7  28.9%        0-3   0.5000      0.9500
        C           3  50.0%       2.2  36.8%        0-5   0.5500      0.9500

      Shares of party:Costa: 2 drawn
        judge  actual  share  expected  share  95% range  p alone  p adjusted
        A           0   0.0%       0.7  36.8%        0-2   0.5000      0.9500
        B           1  50.0%       0.7  34.2%        0-2   1.0000      1.0000
        C           1  50.0%       0.6  28.9%        0-2   1.0000      1.0000

      """

    expect run_command("rules log --by party --replays 19 --seed 5 --min-cases 2")
      == CommandResult { exit_code: 4, stdout: report }
  })
}

// C is away for all of February.
fn write_months() {
  write_rules(["appeal"], ["A", "B", away("C", "02-01", "02-28")])
  write_log(
    """
      1,2026-01-05,appeal,A,,,,x,F0
      2,2026-01-12,appeal,B,,,,x,F1
      3,2026-01-19,appeal,C,,,,x,F2
      4,2026-01-26,appeal,C,,,,x,F0
      5,2026-01-31,appeal,B,,,,x,F1
      6,2026-02-01,appeal,A,,,,x,F2
      7,2026-02-09,appeal,B,,,,x,F0
      8,2026-02-16,appeal,A,,,,x,F1
      9,2026-02-23,appeal,A,,,,x,F2
      10,2026-02-28,appeal,B,,,,x,F0
      11,2026-03-01,appeal,C,,,,x,F1
      """,
    ["month", "firm"],
  )
}

test "a month has only its eligible judges, and having no group is no error" with scenarios {
  with_tool(() => {
    write_months()
    report = """
      Cases: 11. Replays: 199, with seed 1.
        11  drawn by lot, and used as evidence
         0  related to an earlier case, and set aside
         0  given to no eligible judge, and set aside

      Groups of 5 or more drawn cases
        by     groups  cases  left out
        month       2     10         1
        firm        0      0        11

      Unusual shares: 0 of 8, at level 0.05

      Rule breaches: 0

      Cases with no eligible judge: 0

      Shares of appeal: 11 drawn
        judge  actual  share  expected  share  95% range  p alone  p adjusted
        A           4  36.4%       4.5  40.9%        2-7   1.0000      1.0000
        B           4  36.4%       4.6  41.7%        2-8   1.0000      1.0000
        C           3  27.3%       1.9  17.4%        0-4   0.4450      0.9100

      Shares of month:2026-01: 5 drawn
        judge  actual  share  expected  share  95% range  p alone  p adjusted
        A           1  20.0%       1.7  33.4%        0-4   0.6950      0.9750
        B           2  40.0%       1.7  34.5%        0-4   1.0000      1.0000
        C           2  40.0%       1.6  32.2%        0-4   1.0000      1.0000

      Shares of month:2026-02: 5 drawn
        judge  actual  share  expected  share  95% range  p alone  p adjusted
        A           3  60.0%       2.5  49.1%        0-4   1.0000      1.0000
        B           2  40.0%       2.5  50.9%        1-5   1.0000      1.0000

      """

    expect run_command("rules log --by month --by firm --replays 199")
      == CommandResult { stdout: report }
  })
}

test "the groups' shares count toward the default replays" with scenarios {
  with_tool(() => {
    write_months()
    report = """
      Cases: 11. Replays: 16000, with seed 1.
        11  drawn by lot, and used as evidence
         0  related to an earlier case, and set aside
         0  given to no eligible judge, and set aside

      Groups of 5 or more drawn cases
        by     groups  cases  left out
        month       2     10         1

      Unusual shares: 0 of 8, at level 0.001

      Rule breaches: 0

      Cases with no eligible judge: 0

      Shares of appeal: 11 drawn
        judge  actual  share  expected  share  95% range  p alone  p adjusted
        A           4  36.4%       4.5  40.9%        1-8   1.0000      1.0000
        B           4  36.4%       4.5  41.0%        2-8   1.0000      1.0000
        C           3  27.3%       2.0  18.2%        0-4   0.4108      0.8706

      Shares of month:2026-01: 5 drawn
        judge  actual  share  expected  share  95% range  p alone  p adjusted
        A           1  20.0%       1.7  33.3%        0-4   0.6729      1.0000
        B           2  40.0%       1.7  33.4%        0-4   1.0000      1.0000
        C           2  40.0%       1.7  33.3%        0-4   1.0000      1.0000

      Shares of month:2026-02: 5 drawn
        judge  actual  share  expected  share  95% range  p alone  p adjusted
        A           3  60.0%       2.5  50.0%        0-5   1.0000      1.0000
        B           2  40.0%       2.5  50.0%        0-5   1.0000      1.0000

      """

    expect run_command("rules log --by month --level 0.001") == CommandResult { stdout: report }
  })
}

test "each group has a row of counts, after the cases that are set aside" with scenarios {
  with_tool(() => {
    write_rules(
      [`tax, "weight": 2`, "appeal"],
      ["A", `B, "share": 50`, away("C", "02-01", "02-28")],
      [workload(1, 3)],
    )

    write_log(
      """
        1,2026-01-05,tax,A,,,,Zeta
        2,2026-01-06,tax,B,,,,"Silva Souza"
        3,2026-01-07,appeal,C,,,,{" Zeta "}
        4,2026-01-08,appeal,C,,,,acme
        5,2026-01-09,appeal,A,1,,,Zeta
        6,2026-01-12,appeal,C,,,,Acme
        7,2026-02-02,tax,C,,,,acme
        8,2026-02-03,tax,A,,,,"Silva Souza"
        9,2026-02-04,tax,A,,,,acme
        10,2026-02-05,tax,A,,,,
        11,2026-02-06,appeal,B,,,,
        """,
      ["party"],
    )

    counts = """
      replay,type,A,B,C
      actual,tax,4,1,0
      actual,appeal,0,1,3
      actual,,1,0,1
      actual,party:Silva Souza,1,1,0
      actual,party:Zeta,1,0,1
      actual,party:acme,1,0,1
      actual,month:2026-01 type:appeal,0,0,3
      actual,month:2026-01 type:tax,1,1,0
      actual,month:2026-02 type:tax,3,0,0
      0,tax,3,1,1
      0,appeal,2,1,1
      0,,1,0,1
      0,party:Silva Souza,1,1,0
      0,party:Zeta,0,0,2
      0,party:acme,2,0,0
      0,month:2026-01 type:appeal,2,0,1
      0,month:2026-01 type:tax,0,1,1
      0,month:2026-02 type:tax,3,0,0
      1,tax,3,1,1
      1,appeal,0,3,1
      1,,2,0,0
      1,party:Silva Souza,0,1,1
      1,party:Zeta,1,0,1
      1,party:acme,1,1,0
      1,month:2026-01 type:appeal,0,2,1
      1,month:2026-01 type:tax,1,0,1
      1,month:2026-02 type:tax,2,1,0

      """

    expect run_command(
      "rules log --by party --by month+type --min-cases 2 --replays 2 --seed 7 --counts"
    ) == CommandResult { stdout: counts }
  })
}

test "a --by that's unknown, repeated or made by the outcome is refused" with scenarios {
  with_tool(() => {
    write_months()
    expect run_command("rules log --by firm --by lawyer")
      == refusal(`log: there's no column "lawyer" for --by`)
    expect run_command("rules log --by month --by firm --by month")
      == refusal("--by month is given twice")
    expect run_command("rules log --by {each("judge", "month+judge")}") == refusal(
      "--by can't name judge, since groups made by the outcome would accuse an honest court (see --help)"
    )
    expect run_command("rules log --by firm --min-cases 0")
      == refusal("--min-cases must be at least 1 (see --help)")
  })
}

test "more than 10,000 shares of groups are refused" with scenarios {
  with_tool(() => {
    command = "rules log --by case --min-cases 1 --replays 19"
    advice = "and the limit is 10,000. Use a larger --min-cases, or fewer --by"
    write_numbered_court(101, 1, List.filled_by(100, n => (0, n)))
    expect run_command(command) == refusal("the groups have 10,100 shares, {advice}")

    write_numbered_court(100, 1, List.filled_by(100, n => (0, n)))
    expect run_command(command).stdout.contains(" of 10100, at level")
    expect run_command("{command} --by month --counts")
      == refusal("the groups have 10,100 shares, {advice}")
  })
}

test "a group's label can't put control characters on the terminal" with scenarios {
  with_tool(() => {
    rows = List<Text>.filled_by(20, n => "{n},2026-01-05,writ,A,,,,\"a\u{1b}\nb\"\n").join("")
    write_log(rows, ["p\u{1b}"])
    report = run_command("rules log --by p\u{1b} --replays 99").stdout
    expect report.count("p\u{fffd}:a\u{fffd}\u{fffd}b") == 3 and not report.contains("\u{1b}")
  })
}

test "a label is quoted in the CSV, and can't run as a formula" with scenarios {
  with_tool(() => {
    write_log("1,2026-01-05,writ,A,,,B,\"Silva, S.A.\"\n", ["=p"])
    counts = run_command("rules log --by =p --min-cases 1 --counts --replays 1").stdout
    expect counts.lines()[3] == `actual,"'=p:Silva, S.A.","1","0"`
  })
}
