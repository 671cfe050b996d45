// A mistake in the rules or the log is refused, and never guessed at.
import sim
import server/scenarios { CommandResult, run_command, write_file }
import /src/main { refusal, short_header, two_cases, two_judges, with_tool, write_log, write_rules }

test "bad rules are refused, with the place and the reason" with scenarios {
  with_tool(() => {
    expect run_command("absent log") == refusal("absent: no such file or folder")
    write_file("bad", two_judges.replace(`"B"`, `"A"`))
    expect run_command("bad log") == refusal("bad: the judge A is listed twice")
    write_file("bad", two_judges.replace(`"B"`, `"B", "share": 0`))
    expect run_command("bad log") == refusal(`bad: "judges[1].share": must be 1 to 100`)
  })
}

test "a bad log is refused, with the place and the reason" with scenarios {
  with_tool(() => {
    expect run_command("rules absent") == refusal("absent: no such file or folder")
    write_file("bad", two_cases.replace("A,1", "C,1"))
    expect run_command("rules bad") == refusal("bad: line 3: the rules have no judge C")
    write_file("bad", concat([two_cases.replace("A,1", "C,1"), [u8(0xff)]]))
    expect run_command("rules bad") == refusal("bad: it isn't UTF-8 text")
    write_file("bad", each("", short_header))
    expect run_command("rules bad") == refusal("bad: there are no cases")
  })
}

test "a log that's replaced while it's read isn't mixed with the new one" with scenarios {
  with_tool(() => {
    // Each is longer than the chunks that it's read in.
    rows = List<Text>.filled_by(90, n => "{n},2026-01-05,writ,A,,{" ".repeat(900)}\n").join("")
    write_file("log", "{short_header}{rows}")
    operation = each(1..=24)
    (result, change) = sim.pause_at_file_operation(
      operation,
      1m,
      () => run_command("rules log --counts --replays 1"),
      _ => write_file("log", "{short_header}{rows.replace(",A,", ",B,")}\n"),
    )

    if operation == 24 { expect change is none }  // So no operation was left out.
    expect result.stdout.lines()[1] is "actual,writ,90,0" | "actual,writ,0,90"
  })
}

// These use every field.
const full_rules = """
  \{"case_types":[\{"name":"w","weight":2,"pool":"p"},\{"name":"x"}],"judges":[\{"code":"B"},
  \{"code":"A","share":50,"hears":["w"],"opening_balances":\{"p":1},
  "leave":[\{"from":"2026-01-01","to":"2026-01-02","make_up":false}]}],
  "workload":\{"slow_after":1,"stop_after":2},"related_cases_add_workload":true}
  """

const full_log = """
  case,date,type,judge,follows,earlier_judge,recused
  1,2026-01-01,w,B,,,
  2,2026-01-03,w,A,1,,B
  3,2026-01-04,x,B,0,A,
  """

// Changes one byte, or cuts the text there.
fn damaged(text: Str, position: u16, new_byte: u8?) -> List<u8> {
  var bytes = copy text.bytes
  index = Int(position) % bytes.size
  if new_byte is some(byte) { bytes[index] = byte } else { bytes.truncate(index) }
  bytes
}

fn expect_report_or_refusal() {
  result = run_command("rules log --replays 19")
  if result.stdout.is_empty() {
    expect result.exit_code == 2 and result.stderr.starts_with("lottery: ")
  } else {
    expect result.exit_code <= 1 and result.stderr.is_empty()
  }
}

test "damaged input gets a whole report or a refusal" (in_log: Bool, position: u16, new_byte: u8?)
    with scenarios {
  with_tool(() => {
    write_file("rules", full_rules)
    write_file("log", full_log)
    if in_log {
      write_file("log", damaged(full_log, position, new_byte))
    } else {
      write_file("rules", damaged(full_rules, position, new_byte))
    }

    expect_report_or_refusal()
  })
}

// Random damage is nearly always refused, so this reaches the code behind the readers.
test "so do rules with any one digit changed" with scenarios {
  with_tool(() => {
    write_file("log", full_log)
    write_file("rules", full_rules)
    expect run_command("rules log --replays 19").exit_code == 0
    for position, byte in full_rules.bytes {
      if not byte.is_digit() { continue }
      for digit in "09".bytes {
        write_file("rules", damaged(full_rules, u16(position), digit))
        expect_report_or_refusal()
      }
    }
  })
}

test "a spreadsheet's export is audited" with scenarios {
  with_tool(() => {
    write_rules(["ação"], ["A", "B", "C"])
    lines = """
      date;case;note;judge;type;recused;follows
      2026-01-05;1;Silva, S.A.; A ;ação;;
      2026-01-05;2;"a;b"; C ;ação;B;
      2026-01-06;3;; A ;ação;;1
      2026-01-07;4;; B ;ação;A C;
      2026-01-07;5;; C ;ação;;

      """

    write_file("log", "\u{feff}{lines.replace("\n", "\r\n")}")
    report = """
      Cases: 5. Replays: 199, with seed 1.
        4  drawn by lot, and used as evidence
        1  related to an earlier case, and set aside
        0  given to no eligible judge, and set aside

      Unusual shares: 0 of 3, at level 0.05

      Rule breaches: 0

      Cases with no eligible judge: 0

      Related cases and recusals, taken on trust
        judge  related  with a recusal  recused
        A            1               0        1
        B            0               1        1
        C            0               1        1

      Shares of ação: 4 drawn
        judge  actual  share  expected  share  95% range  p alone  p adjusted
        A           1  25.0%       1.2  29.3%        0-3   1.0000      1.0000
        B           1  25.0%       1.7  41.6%        1-3   0.5700      0.7650
        C           2  50.0%       1.2  29.1%        0-3   0.5800      0.7650

      """

    expect run_command("rules log --replays 199") == CommandResult { stdout: report }
  })
}

test "two judges for one case from before the log are refused" with scenarios {
  with_tool(() => {
    write_log("1,2026-01-05,writ,A,25-1,A,\n2,2026-01-06,writ,B,25-1,B,\n")
    expect run_command("rules log")
      == refusal("log: line 3: an earlier row gives 25-1 a different earlier_judge")
  })
}
