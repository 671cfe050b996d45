// When a share is undecided, and when it's cleared for a common count.
import random
import server/scenarios { CommandResult, run_command }
import /src/main { with_tool, write_log, write_numbered_court, write_rules }

// Some replay is the only one to give a rare type to some judge, and so looks odder still.
test "a judge who gets every case of a type isn't cleared for lack of replays" with scenarios {
  with_tool(() => {
    write_numbered_court(33, 31, List.filled(200, (0, 0)) + List.filled_by(30, n => (n + 1, n + 1)))
    result = run_command("rules log --replays 99")
    expect result.exit_code == 4
    expect result.stdout.lines()[5..9] == [
      "Unusual shares: 0 of 1056, at level 0.05",
      "",
      "Undecided shares, beyond every replay: 52. Use --replays 42240",
      "  J0   all types  200, more than the 6.9 expected  adjusted p = 0.7200",
    ]

    enough = run_command("rules log --replays 42240")
    expect enough.exit_code == 1 and not enough.stdout.lower_ascii().contains("undecided")
  })
}

// Returns the judges whose count of t0 is above every replay's, or below, going by `--counts`.
fn judges_beyond_replays(replays: Int) -> List<Int> {
  csv = run_command("rules log --counts --replays {replays}").stdout
  runs = csv.lines().filter(line => line.contains(",t0,")).map(line => {
    line.split(',').list()[2..].map(cell => cell.to_int() else panic("that's a count"))
  })

  List<Int>.filled_by(runs[0].size, judge => judge).filter(judge => {
    actual = runs[0][judge]
    runs[1..].all(run => run[judge] < actual) or runs[1..].all(run => run[judge] > actual)
  })
}

// The replays can't say how odd such a count is, so it may be as odd as you like.
test "a count that's beyond every replay's is never passed in silence" (seed: u64) with scenarios {
  with_tool(() => {
    var rng = random.new(seed)
    (judges, rare_types, replays) = (rng.between(2, 12), rng.below(12), rng.between(19, 60))
    rigging = rng.float()
    var cases = List<(Int, Int)>()
    for _ in 0..40 {
      cases.push((0, if rng.chance(rigging) { 0 } else { rng.below(judges) }))
    }

    for _ in 0..3 * rare_types { cases.push((rng.between(1, rare_types), rng.below(judges))) }
    write_numbered_court(judges, rare_types + 1, cases)

    result = run_command("rules log --replays {replays}")
    table = result.stdout.cut_text("Shares of t0:").1 else panic("t0 has cases")
    for judge in judges_beyond_replays(replays) {
      // A judge's row has eight cells, and then any remark.
      expect table.lines()[2 + judge].words().count() == 9 and result.exit_code != 0
    }
  })
}

test "a judge isn't named for a count that's common among shares like theirs" with scenarios {
  with_tool(() => {
    codes: List<Text> = ["A", "B", "C"]
    write_rules(["writ"], codes)
    var rows = ""
    for n in 0..45 {
      rows.add("{n + 1},2026-01-05,writ,{codes[if n < 15 { n / 5 } else { n % 3 }]},,,,p{n / 5}\n")
    }

    write_log(rows, ["party"])
    report = """
      Cases: 45. Replays: 1999, with seed 1.
        45  drawn by lot, and used as evidence
         0  related to an earlier case, and set aside
         0  given to no eligible judge, and set aside

      Groups of 5 or more drawn cases
        by     groups  cases  left out
        party       9     45         0

      Unusual shares: 0 of 30, at level 0.05

      Rule breaches: 0

      Cases with no eligible judge: 0

      Shares of writ: 45 drawn
        judge  actual  share  expected  share  95% range  p alone  p adjusted
        A          15  33.3%      15.0  33.3%       9-21   1.0000      1.0000
        B          15  33.3%      15.2  33.8%       9-22   1.0000      1.0000
        C          15  33.3%      14.8  32.9%       9-21   1.0000      1.0000

      Shares of party:p0: 5 drawn
        judge  actual   share  expected  share  95% range  p alone  p adjusted
        A           5  100.0%       1.7  33.9%        0-4   0.0035      0.1040
        B           0    0.0%       1.7  33.8%        0-4   0.1720      0.8765
        C           0    0.0%       1.6  32.3%        0-4   0.1850      0.9765

      Shares of party:p1: 5 drawn
        judge  actual   share  expected  share  95% range  p alone  p adjusted
        A           0    0.0%       1.7  33.6%        0-4   0.1660      0.8235
        B           5  100.0%       1.7  34.0%        0-4   0.0050      0.0660
        C           0    0.0%       1.6  32.4%        0-4   0.1905      0.9890

      Shares of party:p2: 5 drawn
        judge  actual   share  expected  share  95% range  p alone  p adjusted
        A           0    0.0%       1.7  33.5%        0-4   0.1695      0.8460
        B           0    0.0%       1.7  33.4%        0-4   0.1740      0.9220
        C           5  100.0%       1.7  33.1%        0-4   0.0035      0.1040

      Shares of party:p3: 5 drawn
        judge  actual  share  expected  share  95% range  p alone  p adjusted
        A           2  40.0%       1.7  33.8%        0-4   1.0000      1.0000
        B           2  40.0%       1.7  33.4%        0-4   1.0000      1.0000
        C           1  20.0%       1.6  32.8%        0-4   0.6715      1.0000

      Shares of party:p4: 5 drawn
        judge  actual  share  expected  share  95% range  p alone  p adjusted
        A           2  40.0%       1.6  32.9%        0-4   1.0000      1.0000
        B           1  20.0%       1.7  34.3%        0-4   0.6585      1.0000
        C           2  40.0%       1.6  32.8%        0-4   1.0000      1.0000

      Shares of party:p5: 5 drawn
        judge  actual  share  expected  share  95% range  p alone  p adjusted
        A           1  20.0%       1.6  32.9%        0-4   0.6635      1.0000
        B           2  40.0%       1.7  34.4%        0-4   1.0000      1.0000
        C           2  40.0%       1.6  32.6%        0-4   1.0000      1.0000

      Shares of party:p6: 5 drawn
        judge  actual  share  expected  share  95% range  p alone  p adjusted
        A           2  40.0%       1.6  32.9%        0-4   1.0000      1.0000
        B           2  40.0%       1.7  33.7%        0-4   1.0000      1.0000
        C           1  20.0%       1.7  33.3%        0-4   0.6805      1.0000

      Shares of party:p7: 5 drawn
        judge  actual  share  expected  share  95% range  p alone  p adjusted
        A           2  40.0%       1.6  32.7%        0-4   1.0000      1.0000
        B           1  20.0%       1.7  33.5%        0-4   0.6725      1.0000
        C           2  40.0%       1.7  33.8%        0-4   1.0000      1.0000

      Shares of party:p8: 5 drawn
        judge  actual  share  expected  share  95% range  p alone  p adjusted
        A           1  20.0%       1.7  33.1%        0-4   0.6685      1.0000
        B           2  40.0%       1.7  33.7%        0-4   1.0000      1.0000
        C           2  40.0%       1.7  33.2%        0-4   1.0000      1.0000

      """

    expect run_command("rules log --replays 1999 --seed 1 --by party")
      == CommandResult { stdout: report }
  })
}
