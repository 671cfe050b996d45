// These tests run the real main on a simulated machine.
import random
import sim
import server/scenarios { CommandResult, run_command, write_file }

const two_judges = `{"case_types": [{"name": "writ"}], "judges": [{"code": "A"}, {"code": "B"}]}`

// A log may leave out `earlier_judge`, as these do.
const short_header = "case,date,type,judge,follows,recused\n"
const two_cases = "{short_header}1,2026-01-05,writ,A,,\n2,2026-01-06,writ,A,1,\n"

fn with_tool(scene: fn()) {
  scenarios.run(main, autostart: false, files: [("rules", two_judges), ("log", two_cases)], scene)
}

fn refusal(message: Str) -> CommandResult {
  CommandResult { exit_code: 2, stderr: "lottery: {message}\n" }
}

// Each type and each judge is a name, which may have a comma and more of its fields after it.
// `more` is the other fields of the rules.
fn write_rules(types: [Text], judges: [Text], more: [Text] = []) {
  lists: List<Text> = [list_of("case_types", "name", types), list_of("judges", "code", judges)]
  write_file("rules", "\{{(lists + more).join(", ")}}")
}

fn list_of(field: Str, key: Str, entries: [Text]) -> Text {
  objects = entries.map(entry => {
    name = entry.cut(',').0
    "\{\"{key}\": \"{name}\"{entry[name.size..]}}"
  })

  "\"{field}\": [{objects.join(", ")}]"
}

// A judge who's on leave for these days of 2026.
fn away(judge: Str, from: Str, to: Str) -> Text {
  judge + `, "leave": [{"from": "2026-` + from + `", "to": "2026-` + to + `"}]`
}

// A judge who has left the court.
const old_judge = `Old, "hears": []`

fn workload(slow_after: Int, stop_after: Int) -> Text {
  `"workload": {"slow_after": ` + "{slow_after}" + `, "stop_after": ` + "{stop_after}}"
}

const related_add_nothing = `"related_cases_add_workload": false`

// The rows have these columns, and then any others.
fn write_log(rows: Str, other_columns: [Text] = []) {
  header: List<Text> = ["case,date,type,judge,follows,earlier_judge,recused"]
  write_file("log", "{(header + other_columns).join(",")}\n{rows}")
}

// Writes a court whose judges are J0, J1 and so on, and whose types are t0, t1 and so on. Each case
// is a type and a judge.
fn write_numbered_court(judges: Size, types: Size, cases: [(Int, Int)]) {
  write_rules(List<Text>.filled_by(types, n => "t{n}"), List<Text>.filled_by(judges, n => "J{n}"))
  var rows = ""
  for n, (case_type, judge) in cases { rows.add("{n},2026-01-05,t{case_type},J{judge},,,\n") }
  write_log(rows)
}

test "the counts are printed as CSV" with scenarios {
  with_tool(() => {
    write_file("log", two_cases.replace("writ,A,,", "writ,B,,A"))
    counts = """
      replay,type,A,B
      actual,writ,0,1
      actual,,1,0
      0,writ,0,1
      0,,0,1

      """

    expect run_command("rules log --counts --replays 1") == CommandResult { stdout: counts }
    expect run_command("rules log --counts --replays 0").exit_code == 2
  })
}

test "a court that's too large for the lanes gets the plain counts, and is told" with scenarios {
  with_tool(() => {
    write_rules(["writ"], ["A", "B"], [workload(0, 200_000)])
    asked = run_command("rules log --counts --replays 9 --plain")
    expect asked.exit_code == 0 and asked.stderr.is_empty()

    notice = "lottery: the points are too large for the fast version, so this will take longer\n"
    expect run_command("rules log --counts --replays 9")
      == CommandResult { stdout: asked.stdout, stderr: notice }
  })
}

test "bad rules are refused, with the place and the reason" with scenarios {
  with_tool(() => {
    expect run_command("absent log") == refusal("absent: no such file or folder")
    write_file("bad", two_judges.replace(`"B"`, `"A"`))
    expect run_command("bad log") == refusal("bad: the judge A is listed twice")
    write_file("bad", two_judges.replace(`"B"`, `"B", "share": 0`))
    expect run_command("bad log") == refusal(`bad: "judges[1].share": must be 1 to 100`)
  })
}

test "a bad log is refused, with the place and the reason" with scenarios {
  with_tool(() => {
    expect run_command("rules absent") == refusal("absent: no such file or folder")
    write_file("bad", two_cases.replace("A,1", "C,1"))
    expect run_command("rules bad") == refusal("bad: line 3: the rules have no judge C")
    write_file("bad", concat([two_cases.replace("A,1", "C,1"), [u8(0xff)]]))
    expect run_command("rules bad") == refusal("bad: it isn't UTF-8 text")
    write_file("bad", each("", short_header))
    expect run_command("rules bad") == refusal("bad: there are no cases")
  })
}

test "a log that's replaced while it's read isn't mixed with the new one" with scenarios {
  with_tool(() => {
    // Each is longer than the chunks that it's read in.
    rows = List<Text>.filled_by(90, n => "{n},2026-01-05,writ,A,,{" ".repeat(900)}\n").join("")
    write_file("log", "{short_header}{rows}")
    operation = each(1..=24)
    (result, change) = sim.pause_at_file_operation(
      operation,
      1m,
      () => run_command("rules log --counts --replays 1"),
      _ => write_file("log", "{short_header}{rows.replace(",A,", ",B,")}\n"),
    )

    if operation == 24 { expect change is none }  // So no operation was left out.
    expect result.stdout.lines()[1] is "actual,writ,90,0" | "actual,writ,0,90"
  })
}

test "the report lists unusual shares, breaches and cases with no judge apart" with scenarios {
  with_tool(() => {
    var rows = "a,2026-01-05,writ,B,,,B\nb,2026-01-05,writ,A,a,,\nc,2026-01-05,writ,,,,A B\n"
    for n in 0..20 { rows.add("{n},2026-01-06,writ,A,,,\n") }
    write_log(rows)
    report = """
      Cases: 23. Replays: 99, with seed 1.
        20  drawn by lot, and used as evidence
         1  related to an earlier case, and set aside
         2  given to no eligible judge, and set aside

      Unusual shares: 2 of 2, at level 0.01
        A  writ  20, more than the 10.1 expected  adjusted p = 0.0100
        B  writ  0, fewer than the 9.9 expected   adjusted p = 0.0100

      Rule breaches: 2
        a  2026-01-05  writ  went to B, who was recused
        b  2026-01-05  writ  went to A, but had to follow its earlier case to B

      Cases with no eligible judge: 1
        c  2026-01-05  writ  went to nobody

      Related cases and recusals, taken on trust
        judge  related  with a recusal  recused
        A            1               0        1
        B            0               1        2

      Shares of writ: 20 drawn
        judge  actual   share  expected  share  95% range  p alone  p adjusted
        A          20  100.0%      10.1  50.6%       6-15   0.0100      0.0100  unusual
        B           0    0.0%       9.9  49.4%       5-14   0.0100      0.0100  unusual

      """

    expect run_command("rules log --replays 99 --level 0.01")
      == CommandResult { exit_code: 1, stdout: report }
  })
}

// A and B are drawn in turn, after six cases that went to C in spite of a recusal.
fn write_six_breaches() {
  write_rules(["appeal"], ["A", "B", "C"], [workload(0, 1)])
  var rows = ""
  for n in 1..=6 { rows.add("{n},2026-03-02,appeal,C,,,C\n") }
  for n in 7..=18 {
    rows.add("{n},2026-03-02,appeal,{if n % 2 == 1 { "A" } else { "B" }},,,\n")
  }

  write_log(rows)
}

test "breaches don't make the fair draws after them look unusual" with scenarios {
  with_tool(() => {
    write_six_breaches()
    report = """
      Cases: 18. Replays: 10000, with seed 1.
        12  drawn by lot, and used as evidence
         0  related to an earlier case, and set aside
         6  given to no eligible judge, and set aside

      Unusual shares: 0 of 3, at level 0.05

      Rule breaches: 6
        1  2026-03-02  appeal  went to C, who was recused
        2  2026-03-02  appeal  went to C, who was recused
        3  2026-03-02  appeal  went to C, who was recused
        4  2026-03-02  appeal  went to C, who was recused
        5  2026-03-02  appeal  went to C, who was recused
        6  2026-03-02  appeal  went to C, who was recused

      Cases with no eligible judge: 0

      Related cases and recusals, taken on trust
        judge  related  with a recusal  recused
        A            0               0        0
        B            0               0        0
        C            0               6        6

      Shares of appeal: 12 drawn
        judge  actual  share  expected  share  95% range  p alone  p adjusted
        A           6  50.0%       6.0  49.9%        6-6   1.0000      1.0000
        B           6  50.0%       6.0  49.9%        6-6   1.0000      1.0000
        C           0   0.0%       0.0   0.1%        0-0   1.0000      1.0000

      """

    expect run_command("rules log") == CommandResult { exit_code: 1, stdout: report }
  })
}

test "a breach's workload goes where it went in the log, or nowhere" with scenarios {
  with_tool(() => {
    write_rules(["appeal"], ["A", "B"], [workload(0, 0)])
    write_log("""
      1,2026-03-02,appeal,B,old,A,
      2,2026-03-02,appeal,A,,,
      3,2026-03-02,appeal,,,,B
      4,2026-03-02,appeal,A,,,A B
      5,2026-03-02,appeal,B,,,
      """)

    replays = ["0", "1", "2"].map(n => "{n},appeal,1,1\n{n},,2,0\n").join("")
    expect run_command("rules log --replays 3 --counts")
      == CommandResult { stdout: "replay,type,A,B\nactual,appeal,1,1\nactual,,1,1\n{replays}" }
  })
}

test "a breach for too large a lead is replayed like any draw" with scenarios {
  with_tool(() => {
    write_rules(["appeal"], ["A", "B"], [workload(0, 0)])
    write_log([1, 2, 3, 4].map(n => "{n},2026-03-02,appeal,A,,,\n").join(""))
    replays = "0,appeal,2,2\n0,,0,0\n1,appeal,2,2\n1,,0,0\n"
    expect run_command("rules log --replays 2 --counts")
      == CommandResult { stdout: "replay,type,A,B\nactual,appeal,4,0\nactual,,0,0\n{replays}" }
  })
}

test "breaches are replayed by share and pool, and count among what's taken on trust"
    with scenarios {
  with_tool(() => {
    write_rules(
      [`appeal, "weight": 2`, `writ, "pool": "urgent"`],
      [away(`A, "share": 50`, "03-02", "03-02"), "B", `C, "hears": ["appeal"]`],
      [workload(1, 4), related_add_nothing],
    )

    write_log("""
      1,2026-03-02,appeal,A,,,
      2,2026-03-02,writ,C,,,
      3,2026-03-02,appeal,B,,,
      4,2026-03-03,appeal,A,1,,
      5,2026-03-03,appeal,C,3,,
      6,2026-03-03,appeal,C,,,
      7,2026-03-03,writ,B,,,
      8,2026-03-03,appeal,C,,,B B
      9,2026-03-03,appeal,B,,,
      """)

    report = """
      Cases: 9. Replays: 999, with seed 1.
        5  drawn by lot, and used as evidence
        2  related to an earlier case, and set aside
        2  given to no eligible judge, and set aside

      Unusual shares: 0 of 8, at level 0.05

      Rule breaches: 3
        1  2026-03-02  appeal  went to A, who was on leave
        2  2026-03-02  writ    went to C, who doesn't hear this type
        5  2026-03-03  appeal  went to C, but had to follow its earlier case to B

      Cases with no eligible judge: 0

      Related cases and recusals, taken on trust
        judge  related  with a recusal  recused
        A            1               0        0
        B            0               0        1
        C            1               1        0

      Shares of all types: 5 drawn
        judge  actual  share  expected  share  95% range  p alone  p adjusted
        A           0   0.0%       0.4   7.7%        0-1   1.0000      1.0000
        B           3  60.0%       2.3  46.3%        1-4   0.5520      1.0000
        C           2  40.0%       2.3  46.0%        1-3   1.0000      1.0000

      Shares of appeal: 4 drawn
        judge  actual  share  expected  share  95% range  p alone  p adjusted
        A           0   0.0%       0.1   1.4%        0-1   1.0000      1.0000
        B           2  50.0%       1.6  41.1%        1-3   1.0000      1.0000
        C           2  50.0%       2.3  57.5%        1-3   1.0000      1.0000

      Shares of writ: 1 drawn
        judge  actual   share  expected  share  95% range  p alone  p adjusted
        A           0    0.0%       0.3  33.1%        0-1   1.0000      1.0000
        B           1  100.0%       0.7  66.9%        0-1   1.0000      1.0000

      """

    expect run_command("rules log --replays 999") == CommandResult { exit_code: 1, stdout: report }
  })
}

test "steering by recusals gets a clean report, which shows whose to check" with scenarios {
  with_tool(() => {
    write_rules(["appeal"], ["A", "B", "C"])
    var rows = ""
    for n in 1..=12 { rows.add("{n},2026-03-02,appeal,A,,,B C\n") }
    write_log("{rows}13,2026-03-02,appeal,A,1,,\n14,2026-03-02,appeal,B,old,B,C\n")
    report = """
      Cases: 14. Replays: 99, with seed 1.
        12  drawn by lot, and used as evidence
         2  related to an earlier case, and set aside
         0  given to no eligible judge, and set aside

      Unusual shares: 0 of 3, at level 0.05

      Rule breaches: 0

      Cases with no eligible judge: 0

      Related cases and recusals, taken on trust
        judge  related  with a recusal  recused
        A            1              12        0
        B            1               1       12
        C            0               0       13

      Shares of appeal: 12 drawn
        judge  actual   share  expected   share  95% range  p alone  p adjusted
        A          12  100.0%      12.0  100.0%      12-12   1.0000      1.0000
        B           0    0.0%       0.0    0.0%        0-0   1.0000      1.0000
        C           0    0.0%       0.0    0.0%        0-0   1.0000      1.0000

      """

    expect run_command("rules log --replays 99") == CommandResult { stdout: report }
  })
}

test "that table is there just if some case is related or has a recusal, whoever got it"
    with scenarios {
  with_tool(() => {
    (cells, has_table) = each(("B,,,", false), ("B,,, ", false), (",1,,", true), (",,,A B", true))
    write_log("1,2026-01-05,writ,A,,,\n2,2026-01-05,writ,{cells}\n")
    report = run_command("rules log --replays 19").stdout
    expect report.contains("Shares of writ") and report.contains("taken on trust") == has_table
  })
}

test "a court with nothing to report exits with 0" with scenarios {
  with_tool(() => {
    result = run_command("rules log --replays 19")
    expect result.exit_code == 0
    expect result.stdout.contains("Unusual shares: 0 of 2, at level 0.05\n\nRule breaches: 0\n")
  })
}

test "too few replays to find anything are refused" with scenarios {
  with_tool(() => {
    expect run_command("rules log --replays 18")
      == refusal("with so few replays, no share could be unusual at this level (see --help)")
  })
}

// Some replay is the only one to give a rare type to some judge, and so looks odder still.
test "a judge who gets every case of a type isn't cleared for lack of replays" with scenarios {
  with_tool(() => {
    write_numbered_court(33, 31, List.filled(200, (0, 0)) + List.filled_by(30, n => (n + 1, n + 1)))
    result = run_command("rules log --replays 99")
    expect result.exit_code == 4
    expect result.stdout.lines()[5..9] == [
      "Unusual shares: 0 of 1056, at level 0.05",
      "",
      "Undecided shares, beyond every replay: 52. Use --replays 42240",
      "  J0   all types  200, more than the 6.9 expected  adjusted p = 0.7200",
    ]

    enough = run_command("rules log --replays 42240")
    expect enough.exit_code == 1 and not enough.stdout.lower_ascii().contains("undecided")
  })
}

test "the default is the number of replays that the report would ask for" with scenarios {
  with_tool(() => {
    write_numbered_court(3, 1, List.filled_by(6, n => (0, n % 3)))
    (level, replays) = each(("0.05", 10_000), ("0.0005", 12_000))
    result = run_command("rules log --level {level}")
    expect result.stdout.starts_with("Cases: 6. Replays: {replays}, with seed 1.\n")
    expect result == run_command("rules log --level {level} --replays {replays}")

    counts = run_command("rules log --level {level} --counts").stdout
    expect counts.lines().size == 1 + 2 * (1 + replays)
  })
}

test "the default stops at 200,000 replays" with scenarios {
  with_tool(() => {
    write_numbered_court(11, 1, [(0, 0), (0, 1)])
    result = run_command("rules log --level 0.0001")
    expect result.exit_code == 0 and result.stdout.starts_with("Cases: 2. Replays: 200000,")
    expect result.stdout.lines()[13..15] == [
      "  J0          1  50.0%       0.2   9.2%        0-1   0.1750      1.0000",
      "  J1          1  50.0%       0.2   9.1%        0-1   0.1734      0.8331",
    ]
  })
}

// Returns the judges whose count of t0 is above every replay's, or below, going by `--counts`.
fn judges_beyond_replays(replays: Int) -> List<Int> {
  csv = run_command("rules log --counts --replays {replays}").stdout
  runs = csv.lines().filter(line => line.contains(",t0,")).map(line => {
    line.split(',').list()[2..].map(cell => cell.to_int() else panic("that's a count"))
  })

  List<Int>.filled_by(runs[0].size, judge => judge).filter(judge => {
    actual = runs[0][judge]
    runs[1..].all(run => run[judge] < actual) or runs[1..].all(run => run[judge] > actual)
  })
}

// The replays can't say how odd such a count is, so it may be as odd as you like.
test "a count that's beyond every replay's is never passed in silence" (seed: u64) with scenarios {
  with_tool(() => {
    var rng = random.new(seed)
    (judges, rare_types, replays) = (rng.between(2, 12), rng.below(12), rng.between(19, 60))
    rigging = rng.float()
    var cases = List<(Int, Int)>()
    for _ in 0..40 {
      cases.push((0, if rng.chance(rigging) { 0 } else { rng.below(judges) }))
    }

    for _ in 0..3 * rare_types { cases.push((rng.between(1, rare_types), rng.below(judges))) }
    write_numbered_court(judges, rare_types + 1, cases)

    result = run_command("rules log --replays {replays}")
    table = result.stdout.cut_text("Shares of t0:").1 else panic("t0 has cases")
    for judge in judges_beyond_replays(replays) {
      // A judge's row has eight cells, and then any remark.
      expect table.lines()[2 + judge].words().count() == 9 and result.exit_code != 0
    }
  })
}

test "a name can't put control characters on the terminal" with scenarios {
  with_tool(() => {
    write_rules([`w\u001b`], [`A\u001b`, "B"])
    write_log("\u{1b},2026-01-05,w\u{1b},,,,\n2,2026-01-05,w\u{1b},B,,,A\u{1b}\n")
    result = run_command("rules log --replays 19")
    expect result.exit_code == 1 and not result.stdout.contains("\u{1b}")
  })
}

// These use every field.
const full_rules = """
  \{"case_types":[\{"name":"w","weight":2,"pool":"p"},\{"name":"x"}],"judges":[\{"code":"B"},
  \{"code":"A","share":50,"hears":["w"],"opening_balances":\{"p":1},
  "leave":[\{"from":"2026-01-01","to":"2026-01-02","make_up":false}]}],
  "workload":\{"slow_after":1,"stop_after":2},"related_cases_add_workload":true}
  """

const full_log = """
  case,date,type,judge,follows,earlier_judge,recused
  1,2026-01-01,w,B,,,
  2,2026-01-03,w,A,1,,B
  3,2026-01-04,x,B,0,A,
  """

// Changes one byte, or cuts the text there.
fn damaged(text: Str, position: u16, new_byte: u8?) -> List<u8> {
  var bytes = copy text.bytes
  index = Int(position) % bytes.size
  if new_byte is some(byte) { bytes[index] = byte } else { bytes.truncate(index) }
  bytes
}

fn expect_report_or_refusal() {
  result = run_command("rules log --replays 19")
  if result.stdout.is_empty() {
    expect result.exit_code == 2 and result.stderr.starts_with("lottery: ")
  } else {
    expect result.exit_code <= 1 and result.stderr.is_empty()
  }
}

test "damaged input gets a whole report or a refusal" (in_log: Bool, position: u16, new_byte: u8?)
    with scenarios {
  with_tool(() => {
    write_file("rules", full_rules)
    write_file("log", full_log)
    if in_log {
      write_file("log", damaged(full_log, position, new_byte))
    } else {
      write_file("rules", damaged(full_rules, position, new_byte))
    }

    expect_report_or_refusal()
  })
}

// Random damage is nearly always refused, so this reaches the code behind the readers.
test "so do rules with any one digit changed" with scenarios {
  with_tool(() => {
    write_file("log", full_log)
    write_file("rules", full_rules)
    expect run_command("rules log --replays 19").exit_code == 0
    for position, byte in full_rules.bytes {
      if not byte.is_digit() { continue }
      for digit in "09".bytes {
        write_file("rules", damaged(full_rules, u16(position), digit))
        expect_report_or_refusal()
      }
    }
  })
}

// A, B and C take turns, and so A gets all of Acme's cases.
fn write_parties() {
  write_rules(["appeal"], ["A", "B", "C"])
  parties = "Acme,Banco,Banco,Acme,,,Acme,Costa,Banco,Acme,Banco,,"
    + "Acme,,Costa,Acme,Banco,,Acme,,Banco,Acme,,"
  var rows = ""
  for n, party in parties.split(',').list() {
    rows.add("{n + 1},2026-03-{(n + 1).zero_pad(2)},appeal,{["A", "B", "C"][n % 3]},,,,{party}\n")
  }

  write_log("{rows}25,2026-03-25,appeal,A,1,,,Acme\n", ["party"])
}

test "one party's steering is found, though the totals are even" with scenarios {
  with_tool(() => {
    write_parties()
    report = """
      Cases: 25. Replays: 999, with seed 1.
        24  drawn by lot, and used as evidence
         1  related to an earlier case, and set aside
         0  given to no eligible judge, and set aside

      Groups of 5 or more drawn cases
        by     groups  cases  left out
        party       2     14        10

      Unusual shares: 1 of 9, at level 0.05
        A  party:Acme  8, more than the 2.7 expected  adjusted p = 0.0010

      Rule breaches: 0

      Cases with no eligible judge: 0

      Related cases and recusals, taken on trust
        judge  related  with a recusal  recused
        A            1               0        0
        B            0               0        0
        C            0               0        0

      Shares of appeal: 24 drawn
        judge  actual  share  expected  share  95% range  p alone  p adjusted
        A           8  33.3%       8.2  34.0%       4-13   1.0000      1.0000
        B           8  33.3%       8.0  33.4%       3-13   1.0000      1.0000
        C           8  33.3%       7.8  32.6%       4-12   1.0000      1.0000

      Shares of party:Acme: 8 drawn
        judge  actual   share  expected  share  95% range  p alone  p adjusted
        A           8  100.0%       2.7  33.8%        0-5   0.0010      0.0010  unusual
        B           0    0.0%       2.7  34.0%        0-6   0.0610      0.2160
        C           0    0.0%       2.6  32.1%        0-5   0.0670      0.2650

      Shares of party:Banco: 6 drawn
        judge  actual  share  expected  share  95% range  p alone  p adjusted
        A           0   0.0%       2.0  33.0%        0-4   0.1050      0.5050
        B           3  50.0%       2.0  34.0%        0-5   0.3990      0.9850
        C           3  50.0%       2.0  33.0%        0-4   0.3910      0.9690

      """

    expect run_command("rules log --by party --replays 999")
      == CommandResult { exit_code: 1, stdout: report }
  })
}

test "a group's share can be undecided, and counts toward the replays asked for" with scenarios {
  with_tool(() => {
    write_parties()
    report = """
      Cases: 25. Replays: 19, with seed 5.
        24  drawn by lot, and used as evidence
         1  related to an earlier case, and set aside
         0  given to no eligible judge, and set aside

      Groups of 2 or more drawn cases
        by     groups  cases  left out
        party       3     16         8

      Unusual shares: 0 of 12, at level 0.05

      Undecided shares, beyond every replay: 2. Use --replays 480
        A  party:Acme  8, more than the 3.5 expected   adjusted p = 0.1500
        B  party:Acme  0, fewer than the 2.5 expected  adjusted p = 0.3500

      Rule breaches: 0

      Cases with no eligible judge: 0

      Related cases and recusals, taken on trust
        judge  related  with a recusal  recused
        A            1               0        0
        B            0               0        0
        C            0               0        0

      Shares of appeal: 24 drawn
        judge  actual  share  expected  share  95% range  p alone  p adjusted
        A           8  33.3%       9.1  37.7%       5-13   0.6500      1.0000
        B           8  33.3%       7.5  31.1%       4-11   1.0000      1.0000
        C           8  33.3%       7.5  31.1%       4-10   1.0000      1.0000

      Shares of party:Acme: 8 drawn
        judge  actual   share  expected  share  95% range  p alone  p adjusted
        A           8  100.0%       3.5  44.1%        0-6   0.0500      0.1500  undecided
        B           0    0.0%       2.5  31.6%        1-5   0.0500      0.3500  undecided
        C           0    0.0%       1.9  24.3%        0-4   0.3000      0.8500

      Shares of party:Banco: 6 drawn
        judge  actual  share  expected  share  95% range  p alone  p adjusted
        A           0   0.0%       2.1  34.2%        0-5   0.1500      0.7000
        B           3  50.0%       1.7  28.9%        0-3   0.5000      0.9500
        C           3  50.0%       2.2  36.8%        0-5   0.5500      0.9500

      Shares of party:Costa: 2 drawn
        judge  actual  share  expected  share  95% range  p alone  p adjusted
        A           0   0.0%       0.7  36.8%        0-2   0.5000      0.9500
        B           1  50.0%       0.7  34.2%        0-2   1.0000      1.0000
        C           1  50.0%       0.6  28.9%        0-2   1.0000      1.0000

      """

    expect run_command("rules log --by party --replays 19 --seed 5 --min-cases 2")
      == CommandResult { exit_code: 4, stdout: report }
  })
}

// C is away for all of February.
fn write_months() {
  write_rules(["appeal"], ["A", "B", away("C", "02-01", "02-28")])
  write_log(
    """
      1,2026-01-05,appeal,A,,,,x,F0
      2,2026-01-12,appeal,B,,,,x,F1
      3,2026-01-19,appeal,C,,,,x,F2
      4,2026-01-26,appeal,C,,,,x,F0
      5,2026-01-31,appeal,B,,,,x,F1
      6,2026-02-01,appeal,A,,,,x,F2
      7,2026-02-09,appeal,B,,,,x,F0
      8,2026-02-16,appeal,A,,,,x,F1
      9,2026-02-23,appeal,A,,,,x,F2
      10,2026-02-28,appeal,B,,,,x,F0
      11,2026-03-01,appeal,C,,,,x,F1
      """,
    ["month", "firm"],
  )
}

test "a month has only its eligible judges, and having no group is no error" with scenarios {
  with_tool(() => {
    write_months()
    report = """
      Cases: 11. Replays: 199, with seed 1.
        11  drawn by lot, and used as evidence
         0  related to an earlier case, and set aside
         0  given to no eligible judge, and set aside

      Groups of 5 or more drawn cases
        by     groups  cases  left out
        month       2     10         1
        firm        0      0        11

      Unusual shares: 0 of 8, at level 0.05

      Rule breaches: 0

      Cases with no eligible judge: 0

      Shares of appeal: 11 drawn
        judge  actual  share  expected  share  95% range  p alone  p adjusted
        A           4  36.4%       4.5  40.9%        2-7   1.0000      1.0000
        B           4  36.4%       4.6  41.7%        2-8   1.0000      1.0000
        C           3  27.3%       1.9  17.4%        0-4   0.4450      0.9100

      Shares of month:2026-01: 5 drawn
        judge  actual  share  expected  share  95% range  p alone  p adjusted
        A           1  20.0%       1.7  33.4%        0-4   0.6950      0.9750
        B           2  40.0%       1.7  34.5%        0-4   1.0000      1.0000
        C           2  40.0%       1.6  32.2%        0-4   1.0000      1.0000

      Shares of month:2026-02: 5 drawn
        judge  actual  share  expected  share  95% range  p alone  p adjusted
        A           3  60.0%       2.5  49.1%        0-4   1.0000      1.0000
        B           2  40.0%       2.5  50.9%        1-5   1.0000      1.0000

      """

    expect run_command("rules log --by month --by firm --replays 199")
      == CommandResult { stdout: report }
  })
}

test "the groups' shares count toward the default replays" with scenarios {
  with_tool(() => {
    write_months()
    report = """
      Cases: 11. Replays: 16000, with seed 1.
        11  drawn by lot, and used as evidence
         0  related to an earlier case, and set aside
         0  given to no eligible judge, and set aside

      Groups of 5 or more drawn cases
        by     groups  cases  left out
        month       2     10         1

      Unusual shares: 0 of 8, at level 0.001

      Rule breaches: 0

      Cases with no eligible judge: 0

      Shares of appeal: 11 drawn
        judge  actual  share  expected  share  95% range  p alone  p adjusted
        A           4  36.4%       4.5  40.9%        1-8   1.0000      1.0000
        B           4  36.4%       4.5  41.0%        2-8   1.0000      1.0000
        C           3  27.3%       2.0  18.2%        0-4   0.4108      0.8706

      Shares of month:2026-01: 5 drawn
        judge  actual  share  expected  share  95% range  p alone  p adjusted
        A           1  20.0%       1.7  33.3%        0-4   0.6729      1.0000
        B           2  40.0%       1.7  33.4%        0-4   1.0000      1.0000
        C           2  40.0%       1.7  33.3%        0-4   1.0000      1.0000

      Shares of month:2026-02: 5 drawn
        judge  actual  share  expected  share  95% range  p alone  p adjusted
        A           3  60.0%       2.5  50.0%        0-5   1.0000      1.0000
        B           2  40.0%       2.5  50.0%        0-5   1.0000      1.0000

      """

    expect run_command("rules log --by month --level 0.001") == CommandResult { stdout: report }
  })
}

test "a --by that's unknown, repeated or made by the outcome is refused" with scenarios {
  with_tool(() => {
    write_months()
    expect run_command("rules log --by firm --by lawyer")
      == refusal(`log: there's no column "lawyer" for --by`)
    expect run_command("rules log --by month --by firm --by month")
      == refusal("--by month is given twice")
    expect run_command("rules log --by {each("judge", "month+judge")}") == refusal(
      "--by can't name judge, since groups made by the outcome would accuse an honest court (see --help)"
    )
    expect run_command("rules log --by firm --min-cases 0")
      == refusal("--min-cases must be at least 1 (see --help)")
  })
}

test "more than 10,000 shares of groups are refused" with scenarios {
  with_tool(() => {
    command = "rules log --by case --min-cases 1 --replays 19"
    advice = "and the limit is 10,000. Use a larger --min-cases, or fewer --by"
    write_numbered_court(101, 1, List.filled_by(100, n => (0, n)))
    expect run_command(command) == refusal("the groups have 10,100 shares, {advice}")

    write_numbered_court(100, 1, List.filled_by(100, n => (0, n)))
    expect run_command(command).stdout.contains(" of 10100, at level")
    expect run_command("{command} --by month --counts")
      == refusal("the groups have 10,100 shares, {advice}")
  })
}

test "a group's label can't put control characters on the terminal" with scenarios {
  with_tool(() => {
    rows = List<Text>.filled_by(20, n => "{n},2026-01-05,writ,A,,,,\"a\u{1b}\nb\"\n").join("")
    write_log(rows, ["p\u{1b}"])
    report = run_command("rules log --by p\u{1b} --replays 99").stdout
    expect report.count("p\u{fffd}:a\u{fffd}\u{fffd}b") == 3 and not report.contains("\u{1b}")
  })
}

test "each group has a row of counts, after the cases that are set aside" with scenarios {
  with_tool(() => {
    write_rules(
      [`tax, "weight": 2`, "appeal"],
      ["A", `B, "share": 50`, away("C", "02-01", "02-28")],
      [workload(1, 3)],
    )

    write_log(
      """
        1,2026-01-05,tax,A,,,,Zeta
        2,2026-01-06,tax,B,,,,"Silva Souza"
        3,2026-01-07,appeal,C,,,,{" Zeta "}
        4,2026-01-08,appeal,C,,,,acme
        5,2026-01-09,appeal,A,1,,,Zeta
        6,2026-01-12,appeal,C,,,,Acme
        7,2026-02-02,tax,C,,,,acme
        8,2026-02-03,tax,A,,,,"Silva Souza"
        9,2026-02-04,tax,A,,,,acme
        10,2026-02-05,tax,A,,,,
        11,2026-02-06,appeal,B,,,,
        """,
      ["party"],
    )

    counts = """
      replay,type,A,B,C
      actual,tax,4,1,0
      actual,appeal,0,1,3
      actual,,1,0,1
      actual,party:Silva Souza,1,1,0
      actual,party:Zeta,1,0,1
      actual,party:acme,1,0,1
      actual,month:2026-01 type:appeal,0,0,3
      actual,month:2026-01 type:tax,1,1,0
      actual,month:2026-02 type:tax,3,0,0
      0,tax,3,1,1
      0,appeal,2,1,1
      0,,1,0,1
      0,party:Silva Souza,1,1,0
      0,party:Zeta,0,0,2
      0,party:acme,2,0,0
      0,month:2026-01 type:appeal,2,0,1
      0,month:2026-01 type:tax,0,1,1
      0,month:2026-02 type:tax,3,0,0
      1,tax,3,1,1
      1,appeal,0,3,1
      1,,2,0,0
      1,party:Silva Souza,0,1,1
      1,party:Zeta,1,0,1
      1,party:acme,1,1,0
      1,month:2026-01 type:appeal,0,2,1
      1,month:2026-01 type:tax,1,0,1
      1,month:2026-02 type:tax,2,1,0

      """

    expect run_command(
      "rules log --by party --by month+type --min-cases 2 --replays 2 --seed 7 --counts"
    ) == CommandResult { stdout: counts }
  })
}

test "a label is quoted in the CSV, and can't run as a formula" with scenarios {
  with_tool(() => {
    write_log("1,2026-01-05,writ,A,,,B,\"Silva, S.A.\"\n", ["=p"])
    counts = run_command("rules log --by =p --min-cases 1 --counts --replays 1").stdout
    expect counts.lines()[3] == `actual,"'=p:Silva, S.A.","1","0"`
  })
}

test "steering of redrawn cases is found just with --redrawn" with scenarios {
  with_tool(() => {
    write_rules(["inquiry"], ["A", "B", "C", old_judge])
    write_log("""
      1,2026-02-01,inquiry,A,,,
      2,2026-02-02,inquiry,B,,,
      3,2026-02-03,inquiry,C,,,
      4,2026-02-04,inquiry,C,,,
      5,2026-02-05,inquiry,A,,,
      6,2026-02-06,inquiry,B,,,
      7,2026-03-07,inquiry,B,25-7,Old,
      8,2026-03-08,inquiry,B,25-8,Old,
      9,2026-03-09,inquiry,B,25-9,Old,
      10,2026-03-10,inquiry,B,25-10,Old,
      11,2026-03-11,inquiry,B,25-11,Old,
      12,2026-03-12,inquiry,B,25-12,Old,
      13,2026-03-13,inquiry,B,25-13,Old,
      14,2026-03-14,inquiry,B,25-14,Old,
      15,2026-03-15,inquiry,B,25-15,Old,
      16,2026-03-16,inquiry,B,25-16,Old,
      17,2026-03-17,inquiry,B,25-17,Old,
      18,2026-03-18,inquiry,B,25-18,Old,
      """)

    report = """
      Cases: 18. Replays: 999, with seed 1.
         6  drawn by lot, and used as evidence
        12  related, but redrawn, and used as evidence
         0  related to an earlier case, and set aside
         0  given to no eligible judge, and set aside

      Unusual shares: 1 of 3, at level 0.05
        B  inquiry  14, more than the 6.0 expected  adjusted p = 0.0010

      Rule breaches: 0

      Cases with no eligible judge: 0

      Related cases and recusals, taken on trust
        judge  related  with a recusal  recused
        A            0               0        0
        B           12               0        0
        C            0               0        0
        Old          0               0        0

      Shares of inquiry: 18 drawn
        judge  actual  share  expected  share  95% range  p alone  p adjusted
        A           2  11.1%       6.1  33.9%       3-10   0.0350      0.0600
        B          14  77.8%       6.0  33.5%       2-10   0.0010      0.0010  unusual
        C           2  11.1%       5.9  32.6%       2-10   0.0410      0.0810

      """

    expect run_command("rules log --replays 999 --redrawn")
      == CommandResult { exit_code: 1, stdout: report }

    without = """
      Cases: 18. Replays: 999, with seed 1.
         6  drawn by lot, and used as evidence
        12  related to an earlier case, and set aside
         0  given to no eligible judge, and set aside

      Unusual shares: 0 of 3, at level 0.05

      Rule breaches: 0

      Cases with no eligible judge: 0

      Related cases and recusals, taken on trust
        judge  related  with a recusal  recused
        A            0               0        0
        B           12               0        0
        C            0               0        0
        Old          0               0        0

      Shares of inquiry: 6 drawn
        judge  actual  share  expected  share  95% range  p alone  p adjusted
        A           2  33.3%       2.1  34.4%        0-4   1.0000      1.0000
        B           2  33.3%       2.0  33.5%        0-4   1.0000      1.0000
        C           2  33.3%       1.9  32.1%        0-4   1.0000      1.0000

      """

    expect run_command("rules log --replays 999") == CommandResult { stdout: without }
  })
}

test "a case is redrawn for leave, recusal or its type" with scenarios {
  with_tool(() => {
    write_rules(
      ["appeal", "tax"],
      [away("A", "03-01", "03-31"), "B", "C", `D, "hears": ["appeal"]`],
    )
    write_log("""
      1,2026-02-28,appeal,A,25-1,A,
      2,2026-03-01,appeal,B,25-1,A,
      3,2026-03-31,appeal,D,25-1,A,
      4,2026-04-01,appeal,A,25-1,A,
      5,2026-04-02,tax,C,25-2,D,
      6,2026-04-03,appeal,C,25-3,B,B
      7,2026-04-04,appeal,B,25-3,B,C
      8,2026-04-05,tax,A,,,
      9,2026-04-06,appeal,C,6,,
      """)

    counts = """
      replay,type,A,B,C,D
      actual,appeal,0,1,1,1
      actual,tax,1,0,1,0
      actual,,2,1,1,0
      0,appeal,0,0,1,2
      0,tax,1,1,0,0
      0,,2,1,1,0
      1,appeal,1,2,0,0
      1,tax,0,1,1,0
      1,,3,1,0,0
      2,appeal,0,1,1,1
      2,tax,2,0,0,0
      2,,2,1,0,1

      """

    expect run_command("rules log --replays 3 --redrawn --counts")
      == CommandResult { stdout: counts }
  })
}

test "a redrawn case that's a breach is set aside, unless it's for a lead" with scenarios {
  with_tool(() => {
    write_rules(["inquiry"], ["A", "B", "C", old_judge], [workload(0, 1)])
    write_log("""
      1,2026-01-05,inquiry,A,25-1,Old,
      2,2026-01-06,inquiry,A,25-2,Old,
      3,2026-01-07,inquiry,A,25-3,Old,
      4,2026-01-08,inquiry,Old,25-4,Old,
      5,2026-01-09,inquiry,,25-5,Old,
      6,2026-01-10,inquiry,,25-6,Old,A B C
      7,2026-01-11,inquiry,B,25-7,C,
      8,2026-01-12,inquiry,C,,,
      """)

    report = """
      Cases: 8. Replays: 199, with seed 1.
        1  drawn by lot, and used as evidence
        3  related, but redrawn, and used as evidence
        4  related to an earlier case, and set aside
        0  given to no eligible judge, and set aside

      Unusual shares: 2 of 3, at level 0.05
        A  inquiry  3, more than the 1.5 expected   adjusted p = 0.0050
        B  inquiry  0, fewer than the 1.0 expected  adjusted p = 0.0200

      Rule breaches: 4
        3  2026-01-07  inquiry  went to A, whose lead of 2.00 was over the limit
        4  2026-01-08  inquiry  went to Old, who doesn't hear this type
        5  2026-01-09  inquiry  went to nobody, though a judge was eligible
        7  2026-01-11  inquiry  went to B, but had to follow its earlier case to C

      Cases with no eligible judge: 1
        6  2026-01-10  inquiry  went to nobody

      Related cases and recusals, taken on trust
        judge  related  with a recusal  recused
        A            3               0        1
        B            1               0        1
        C            0               0        1
        Old          1               0        0

      Shares of inquiry: 4 drawn
        judge  actual  share  expected  share  95% range  p alone  p adjusted
        A           3  75.0%       1.5  37.7%        1-2   0.0050      0.0050  unusual
        B           0   0.0%       1.0  25.1%        1-1   0.0200      0.0200  unusual
        C           1  25.0%       1.5  37.2%        1-2   1.0000      1.0000

      """

    expect run_command("rules log --replays 199 --redrawn")
      == CommandResult { exit_code: 1, stdout: report }
  })
}

test "a redrawn case adds workload only if related cases do" with scenarios {
  with_tool(() => {
    write_rules(["inquiry"], ["A", "B", "C", old_judge], [workload(0, 0), related_add_nothing])
    write_log("""
      1,2026-01-05,inquiry,A,,,
      2,2026-01-06,inquiry,B,25-1,Old,
      3,2026-01-07,inquiry,B,25-2,Old,
      4,2026-01-08,inquiry,B,25-3,Old,
      5,2026-01-09,inquiry,C,,,
      6,2026-01-10,inquiry,B,,,
      """)

    counts = """
      replay,type,A,B,C,Old
      actual,inquiry,1,4,1,0
      actual,,0,0,0,0
      0,inquiry,2,1,3,0
      0,,0,0,0,0
      1,inquiry,4,1,1,0
      1,,0,0,0,0
      2,inquiry,4,1,1,0
      2,,0,0,0,0
      3,inquiry,1,4,1,0
      3,,0,0,0,0

      """

    expect run_command("rules log --replays 4 --redrawn --counts")
      == CommandResult { stdout: counts }
  })
}

test "redrawn cases count in their groups, and toward --min-cases" with scenarios {
  with_tool(() => {
    write_rules(["inquiry"], ["A", "B", "C", old_judge])
    write_log(
      """
        1,2026-02-01,inquiry,A,,,,Acme
        2,2026-02-02,inquiry,C,,,,Beta
        3,2026-02-03,inquiry,C,,,,Beta
        4,2026-02-04,inquiry,A,,,,
        5,2026-02-05,inquiry,B,,,,Beta
        6,2026-03-06,inquiry,B,25-6,Old,,Acme
        7,2026-03-07,inquiry,B,25-7,Old,,Acme
        8,2026-03-08,inquiry,B,25-8,Old,,Acme
        9,2026-03-09,inquiry,B,25-9,Old,,Acme
        10,2026-03-10,inquiry,A,25-10,A,,Acme
        """,
      ["party"],
    )

    report = """
      Cases: 10. Replays: 399, with seed 1.
        5  drawn by lot, and used as evidence
        4  related, but redrawn, and used as evidence
        1  related to an earlier case, and set aside
        0  given to no eligible judge, and set aside

      Groups of 5 or more drawn cases
        by     groups  cases  left out
        party       1      5         4

      Unusual shares: 0 of 6, at level 0.05

      Rule breaches: 0

      Cases with no eligible judge: 0

      Related cases and recusals, taken on trust
        judge  related  with a recusal  recused
        A            1               0        0
        B            4               0        0
        C            0               0        0
        Old          0               0        0

      Shares of inquiry: 9 drawn
        judge  actual  share  expected  share  95% range  p alone  p adjusted
        A           2  22.2%       3.0  33.7%        0-6   0.5000      0.8500
        B           5  55.6%       3.0  32.9%        0-6   0.1700      0.4925
        C           2  22.2%       3.0  33.4%        1-6   0.7425      0.9550

      Shares of party:Acme: 5 drawn
        judge  actual  share  expected  share  95% range  p alone  p adjusted
        A           1  20.0%       1.7  34.1%        0-4   0.6725      0.9800
        B           4  80.0%       1.6  31.1%        0-4   0.0400      0.1450
        C           0   0.0%       1.7  34.7%        0-4   0.1650      0.3000

      """

    expect run_command("rules log --replays 399 --by party --redrawn")
      == CommandResult { stdout: report }
  })
}

test "the summary has the row of redrawn cases even if there are none" with scenarios {
  with_tool(() => {
    write_rules(["inquiry"], ["A", "B", "C", old_judge])
    write_log("""
      1,2026-01-05,inquiry,A,,,
      2,2026-01-06,inquiry,C,,,
      3,2026-01-07,inquiry,A,1,,
      4,2026-01-08,inquiry,B,25-1,B,
      """)

    report = """
      Cases: 4. Replays: 199, with seed 1.
        2  drawn by lot, and used as evidence
        0  related, but redrawn, and used as evidence
        2  related to an earlier case, and set aside
        0  given to no eligible judge, and set aside

      Unusual shares: 0 of 3, at level 0.05

      Rule breaches: 0

      Cases with no eligible judge: 0

      Related cases and recusals, taken on trust
        judge  related  with a recusal  recused
        A            1               0        0
        B            1               0        0
        C            0               0        0
        Old          0               0        0

      Shares of inquiry: 2 drawn
        judge  actual  share  expected  share  95% range  p alone  p adjusted
        A           1  50.0%       0.6  31.2%        0-2   1.0000      1.0000
        B           0   0.0%       0.7  35.7%        0-2   0.5800      0.5800
        C           1  50.0%       0.7  33.2%        0-2   1.0000      1.0000

      """

    expect run_command("rules log --replays 199 --redrawn") == CommandResult { stdout: report }
  })
}

test "a group that the log redrew too little of isn't shown" with scenarios {
  with_tool(() => {
    rows = "1,2026-01-05,writ,{each("A", "B")},,,,Acme\n2,2026-01-06,writ,B,1,,A,Acme\n"
    write_log(rows, ["party"])
    is_redrawn = rows.contains("writ,A")
    command = "rules log --redrawn --by party --min-cases 2 --replays 99"
    report = run_command(command).stdout
    expect report.contains("  {Int(is_redrawn)}  related, but redrawn")
    expect report.lines()[8].words().list()
      == if is_redrawn { ["party", "1", "2", "0"] } else { ["party", "0", "0", "1"] }
    expect report.contains("Unusual shares: 0 of {if is_redrawn { 4 } else { 2 }},")
    expect report.contains("party:Acme") == is_redrawn
    expect run_command("{command} --counts").stdout.count("party:Acme") == 100 * Int(is_redrawn)
  })
}

test "judges who are recused from reviewing their own cases aren't accused" with scenarios {
  with_tool(() => {
    codes: List<Text> = ["A", "B", "C", "D", "E", "F"]
    write_rules(["writ", "review"], codes)
    var rows = ""
    for n in 0..24 { rows.add("w{n},2026-01-05,writ,{codes[n % 6]},,,\n") }
    for n in 0..24 {
      rows.add("r{n},2026-06-01,review,{codes[(n + 1) % 6]},w{n},,{codes[n % 6]}\n")
    }

    write_log(rows)
    report = """
      Cases: 48. Replays: 999, with seed 1.
        24  drawn by lot, and used as evidence
        24  related, but redrawn, and used as evidence
         0  related to an earlier case, and set aside
         0  given to no eligible judge, and set aside

      Unusual shares: 0 of 18, at level 0.05

      Rule breaches: 0

      Cases with no eligible judge: 0

      Related cases and recusals, taken on trust
        judge  related  with a recusal  recused
        A            4               4        4
        B            4               4        4
        C            4               4        4
        D            4               4        4
        E            4               4        4
        F            4               4        4

      Shares of all types: 48 drawn
        judge  actual  share  expected  share  95% range  p alone  p adjusted
        A           8  16.7%       8.0  16.6%       3-13   1.0000      1.0000
        B           8  16.7%       8.2  17.0%       3-14   1.0000      1.0000
        C           8  16.7%       8.1  16.8%       3-14   1.0000      1.0000
        D           8  16.7%       8.0  16.8%       4-13   1.0000      1.0000
        E           8  16.7%       7.9  16.4%       3-13   1.0000      1.0000
        F           8  16.7%       7.9  16.4%       3-13   1.0000      1.0000

      Shares of writ: 24 drawn
        judge  actual  share  expected  share  95% range  p alone  p adjusted
        A           4  16.7%       4.0  16.7%        1-8   1.0000      1.0000
        B           4  16.7%       4.2  17.3%        1-8   1.0000      1.0000
        C           4  16.7%       4.0  16.5%        1-8   1.0000      1.0000
        D           4  16.7%       4.1  16.9%        1-8   1.0000      1.0000
        E           4  16.7%       3.9  16.3%        1-8   1.0000      1.0000
        F           4  16.7%       3.9  16.3%        1-8   1.0000      1.0000

      Shares of review: 24 drawn
        judge  actual  share  expected  share  95% range  p alone  p adjusted
        A           4  16.7%       4.0  16.6%        1-8   1.0000      1.0000
        B           4  16.7%       4.0  16.6%        1-8   1.0000      1.0000
        C           4  16.7%       4.1  17.1%        1-8   1.0000      1.0000
        D           4  16.7%       4.0  16.6%        1-8   1.0000      1.0000
        E           4  16.7%       3.9  16.4%        1-8   1.0000      1.0000
        F           4  16.7%       4.0  16.6%        1-8   1.0000      1.0000

      """

    expect run_command("rules log --replays 999 --redrawn") == CommandResult { stdout: report }
  })
}

test "a case is drawn in every replay if the log's judge of its earlier case is recused"
    with scenarios {
  with_tool(() => {
    write_rules(["writ", "review"], ["A", "B", "C"])
    write_log("""
      1,2026-01-05,writ,A,,,
      2,2026-01-05,review,B,1,,A
      3,2026-01-05,review,C,1,,A
      4,2026-01-05,review,B,1,,A
      5,2026-01-05,review,A,1,,C
      """)

    counts = """
      replay,type,A,B,C
      actual,writ,1,0,0
      actual,review,0,0,0
      actual,,1,2,1
      0,writ,0,1,0
      0,review,0,0,0
      0,,0,2,2
      1,writ,0,0,1
      1,review,0,0,0
      1,,0,4,0
      2,writ,0,0,1
      2,review,0,0,0
      2,,1,3,0
      3,writ,0,0,1
      3,review,0,0,0
      3,,1,0,3
      4,writ,0,0,1
      4,review,0,0,0
      4,,0,4,0
      5,writ,1,0,0
      5,review,0,0,0
      5,,1,1,2

      """

    expect run_command("rules log --replays 6 --counts") == CommandResult { stdout: counts }
  })
}

test "the cases that follow a breach don't make fair shares unusual" with scenarios {
  with_tool(() => {
    write_rules(["writ"], ["A", "B", "C"], [workload(1, 2)])
    var rows = "x,2026-01-05,writ,A,,,A\n"
    for n in 0..10 { rows.add("f{n},2026-01-05,writ,A,x,,\n") }
    for n, code in "{"BC".repeat(11)}ABCABC".char_list() {
      rows.add("w{n},2026-01-05,writ,{code},,,\n")
    }

    write_log(rows)
    report = """
      Cases: 39. Replays: 999, with seed 1.
        28  drawn by lot, and used as evidence
        10  related to an earlier case, and set aside
         1  given to no eligible judge, and set aside

      Unusual shares: 0 of 3, at level 0.05

      Rule breaches: 1
        x  2026-01-05  writ  went to A, who was recused

      Cases with no eligible judge: 0

      Related cases and recusals, taken on trust
        judge  related  with a recusal  recused
        A           10               1        1
        B            0               0        0
        C            0               0        0

      Shares of writ: 28 drawn
        judge  actual  share  expected  share  95% range  p alone  p adjusted
        A           2   7.1%       2.1   7.4%        1-3   1.0000      1.0000
        B          13  46.4%      13.0  46.3%      12-14   1.0000      1.0000
        C          13  46.4%      13.0  46.3%      12-14   1.0000      1.0000

      """

    expect run_command("rules log --replays 999") == CommandResult { exit_code: 1, stdout: report }
  })
}

test "a case goes by the log's judge of the breach that it follows, or is drawn if it had none"
    with scenarios {
  with_tool(() => {
    write_rules(["inquiry"], ["A", "B", "C", old_judge])
    write_log("""
      1,2026-01-05,inquiry,Old,,,A B C
      2,2026-01-05,inquiry,A,1,,
      3,2026-01-05,inquiry,A,1,,
      4,2026-01-05,inquiry,,,,
      5,2026-01-05,inquiry,B,4,,
      6,2026-01-05,inquiry,C,,,C
      7,2026-01-05,inquiry,C,6,,
      8,2026-01-05,inquiry,C,7,,
      """)

    counts = """
      replay,type,A,B,C,Old
      actual,inquiry,2,0,0,0
      actual,,0,1,3,1
      0,inquiry,0,0,2,0
      0,,1,2,2,0
      1,inquiry,2,0,0,0
      1,,2,1,2,0
      2,inquiry,1,1,0,0
      2,,2,1,2,0
      3,inquiry,0,1,1,0
      3,,1,1,3,0

      """

    expect run_command("rules log --replays 4 --redrawn --counts")
      == CommandResult { stdout: counts }
  })
}

test "a judge isn't named for a count that's common among shares like theirs" with scenarios {
  with_tool(() => {
    codes: List<Text> = ["A", "B", "C"]
    write_rules(["writ"], codes)
    var rows = ""
    for n in 0..45 {
      rows.add("{n + 1},2026-01-05,writ,{codes[if n < 15 { n / 5 } else { n % 3 }]},,,,p{n / 5}\n")
    }

    write_log(rows, ["party"])
    report = """
      Cases: 45. Replays: 1999, with seed 1.
        45  drawn by lot, and used as evidence
         0  related to an earlier case, and set aside
         0  given to no eligible judge, and set aside

      Groups of 5 or more drawn cases
        by     groups  cases  left out
        party       9     45         0

      Unusual shares: 0 of 30, at level 0.05

      Rule breaches: 0

      Cases with no eligible judge: 0

      Shares of writ: 45 drawn
        judge  actual  share  expected  share  95% range  p alone  p adjusted
        A          15  33.3%      15.0  33.3%       9-21   1.0000      1.0000
        B          15  33.3%      15.2  33.8%       9-22   1.0000      1.0000
        C          15  33.3%      14.8  32.9%       9-21   1.0000      1.0000

      Shares of party:p0: 5 drawn
        judge  actual   share  expected  share  95% range  p alone  p adjusted
        A           5  100.0%       1.7  33.9%        0-4   0.0035      0.1040
        B           0    0.0%       1.7  33.8%        0-4   0.1720      0.8765
        C           0    0.0%       1.6  32.3%        0-4   0.1850      0.9765

      Shares of party:p1: 5 drawn
        judge  actual   share  expected  share  95% range  p alone  p adjusted
        A           0    0.0%       1.7  33.6%        0-4   0.1660      0.8235
        B           5  100.0%       1.7  34.0%        0-4   0.0050      0.0660
        C           0    0.0%       1.6  32.4%        0-4   0.1905      0.9890

      Shares of party:p2: 5 drawn
        judge  actual   share  expected  share  95% range  p alone  p adjusted
        A           0    0.0%       1.7  33.5%        0-4   0.1695      0.8460
        B           0    0.0%       1.7  33.4%        0-4   0.1740      0.9220
        C           5  100.0%       1.7  33.1%        0-4   0.0035      0.1040

      Shares of party:p3: 5 drawn
        judge  actual  share  expected  share  95% range  p alone  p adjusted
        A           2  40.0%       1.7  33.8%        0-4   1.0000      1.0000
        B           2  40.0%       1.7  33.4%        0-4   1.0000      1.0000
        C           1  20.0%       1.6  32.8%        0-4   0.6715      1.0000

      Shares of party:p4: 5 drawn
        judge  actual  share  expected  share  95% range  p alone  p adjusted
        A           2  40.0%       1.6  32.9%        0-4   1.0000      1.0000
        B           1  20.0%       1.7  34.3%        0-4   0.6585      1.0000
        C           2  40.0%       1.6  32.8%        0-4   1.0000      1.0000

      Shares of party:p5: 5 drawn
        judge  actual  share  expected  share  95% range  p alone  p adjusted
        A           1  20.0%       1.6  32.9%        0-4   0.6635      1.0000
        B           2  40.0%       1.7  34.4%        0-4   1.0000      1.0000
        C           2  40.0%       1.6  32.6%        0-4   1.0000      1.0000

      Shares of party:p6: 5 drawn
        judge  actual  share  expected  share  95% range  p alone  p adjusted
        A           2  40.0%       1.6  32.9%        0-4   1.0000      1.0000
        B           2  40.0%       1.7  33.7%        0-4   1.0000      1.0000
        C           1  20.0%       1.7  33.3%        0-4   0.6805      1.0000

      Shares of party:p7: 5 drawn
        judge  actual  share  expected  share  95% range  p alone  p adjusted
        A           2  40.0%       1.6  32.7%        0-4   1.0000      1.0000
        B           1  20.0%       1.7  33.5%        0-4   0.6725      1.0000
        C           2  40.0%       1.7  33.8%        0-4   1.0000      1.0000

      Shares of party:p8: 5 drawn
        judge  actual  share  expected  share  95% range  p alone  p adjusted
        A           1  20.0%       1.7  33.1%        0-4   0.6685      1.0000
        B           2  40.0%       1.7  33.7%        0-4   1.0000      1.0000
        C           2  40.0%       1.7  33.2%        0-4   1.0000      1.0000

      """

    expect run_command("rules log --replays 1999 --seed 1 --by party")
      == CommandResult { stdout: report }
  })
}

test "a large family doesn't clear a judge who got every redrawn case" with scenarios {
  with_tool(() => {
    write_rules(["writ"], [away("A", "12-01", "12-31"), "B", "C", "D", "E", old_judge])
    var rows = ""
    for n in 0..10 {
      rows.add("w{n},2026-01-05,writ,{["A", "B", "C", "D", "E"][n % 5]},,,,\n")
    }

    for n in 0..15 { rows.add("r{n},2026-06-01,writ,E,25-{n},Old,,related\n") }
    for n in 0..60 { rows.add("f{n},2026-12-10,writ,B,w1,,,related\n") }
    write_log(rows, ["kind"])
    report = """
      Cases: 85. Replays: 999, with seed 1.
        10  drawn by lot, and used as evidence
        15  related, but redrawn, and used as evidence
        60  related to an earlier case, and set aside
         0  given to no eligible judge, and set aside

      Groups of 5 or more drawn cases
        by    groups  cases  left out
        kind       1     15        10

      Unusual shares: 2 of 10, at level 0.05
        E  writ          17, more than the 5.3 expected  adjusted p = 0.0030
        E  kind:related  15, more than the 3.4 expected  adjusted p = 0.0010

      Rule breaches: 0

      Cases with no eligible judge: 0

      Related cases and recusals, taken on trust
        judge  related  with a recusal  recused
        A            0               0        0
        B           60               0        0
        C            0               0        0
        D            0               0        0
        E           15               0        0
        Old          0               0        0

      Shares of writ: 25 drawn
        judge  actual  share  expected  share  95% range  p alone  p adjusted
        A           2   8.0%       5.0  20.0%        1-9   0.1210      0.5420
        B           2   8.0%       5.7  22.7%       2-10   0.1140      0.4560
        C           2   8.0%       5.4  21.6%       2-10   0.1250      0.5720
        D           2   8.0%       5.5  21.9%       1-11   0.1250      0.4820
        E          17  68.0%       5.3  21.3%       1-10   0.0010      0.0030  unusual

      Shares of kind:related: 15 drawn
        judge  actual   share  expected  share  95% range  p alone  p adjusted
        A           0    0.0%       3.0  20.0%        0-6   0.0590      0.3200
        B           0    0.0%       3.6  23.8%        0-8   0.0400      0.2010
        C           0    0.0%       3.5  23.1%        0-8   0.0630      0.2890
        D           0    0.0%       3.4  22.9%        0-8   0.0510      0.3030
        E          15  100.0%       3.4  22.9%        0-8   0.0010      0.0010  unusual

      """

    expect run_command("rules log --replays 999 --by kind --redrawn")
      == CommandResult { exit_code: 1, stdout: report }
  })
}

test "only a family's first ten candidates count, whichever of its cases they follow"
    with scenarios {
  with_tool(() => {
    write_rules(["writ", "appeal"], [away("A", "12-01", "12-31"), "B", "C"])
    write_log("""
      1,2026-01-05,writ,A,,,
      2,2026-01-05,writ,A,1,,
      3,2026-12-10,writ,B,1,,C
      4,2026-12-10,appeal,B,1,,
      5,2026-12-10,appeal,B,2,,
      6,2026-12-10,appeal,B,1,,
      7,2026-12-10,appeal,B,2,,
      8,2026-12-10,appeal,B,1,,
      9,2026-12-10,appeal,B,2,,
      10,2026-12-10,appeal,B,1,,
      11,2026-12-10,appeal,B,2,,
      12,2026-12-10,appeal,B,1,,
      13,2026-12-10,appeal,B,2,,
      14,2026-12-10,appeal,C,1,,
      15,2026-12-10,appeal,C,2,,
      """)

    counts = """
      replay,type,A,B,C
      actual,writ,1,0,0
      actual,appeal,0,10,0
      actual,,1,1,2
      0,writ,0,0,1
      0,appeal,0,0,0
      0,,0,1,13
      1,writ,0,0,1
      1,appeal,0,0,0
      1,,0,1,13
      2,writ,0,1,0
      2,appeal,0,0,0
      2,,0,14,0
      3,writ,0,0,1
      3,appeal,0,0,0
      3,,0,1,13
      4,writ,1,0,0
      4,appeal,0,5,5
      4,,1,1,2

      """

    expect run_command("rules log --replays 5 --seed 3 --redrawn --counts")
      == CommandResult { stdout: counts }
  })
}
