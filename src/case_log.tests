import random
import ./rules

const header = "case,date,type,judge,follows,earlier_judge,recused\n"

// Reads a whole log in the plain way, where the program uses log_file.stet.
fn parse(source: Str, rules: Rules) -> CaseLog { parse_with_keys(source, rules, []).0 }

// The same, with the cases' keys for each `--by`.
pub fn parse_with_keys(source: Str, rules: Rules, by: [Text]) -> (CaseLog, List<Keys>) {
  var log = PartialLog.new(rules, by)
  _ = log.add_csv(source, csv.guess_separator(source))
  log.finish()
}

fn court() -> Rules {
  rules.parse(`{"case_types": [{"name": "writ"}], "judges": [{"code": "A"}, {"code": "B"}]}`)
}

// Reads a row that comes after case 1.
fn with_second(row: Str) -> CaseLog { parse("{header}1,2026-01-05,writ,A,,,\n{row}\n", court()) }
fn second_case(row: Str) -> Case { with_second(row).cases[1] }

test "a row's names become positions" {
  log = with_second("2, 2026-01-05, writ, B, , , B  A")
  case = log.cases[1]
  expect log.number(1) == "2" and case.judge == 1 and case.follows is none
  expect log.filings[case.filing].recused == [1, 0]
  expect second_case("2,2026-01-05,writ,,,,").judge is none
}

test "cases share a filing if they have the same date, type and recusals" {
  expect second_case("2,2026-01-05,writ,B,1,,").filing == 0
  expect second_case(each("2,2026-01-06,writ,A,,,", "2,2026-01-05,writ,A,,,B")).filing == 1
}

test "a related case follows one in the log, or a judge from before it" {
  expect second_case("2,2026-01-05,writ,A,1,,").follows == :in_log(0)
  expect second_case("2,2026-01-05,writ,A,old,B,").follows == :before_log(1)
}

test "a spreadsheet's export is read" {
  source = "\u{feff}note;date;case;type;judge;follows;recused\r\nx,y;2026-01-05;7;writ;B;;\r\n"
  log = parse(source, court())
  expect log.number(0) == "7" and log.cases.map(case => case.judge) == [1]
}

fn problem_with(row: Str) -> Problem? {
  _ = second_case(row) catch LogError(e) {
    expect e.line == 3
    return e.problem
  }

  none
}

test "a mistake is refused, with its line" {
  expect problem_with(",2026-01-05,writ,A,,,") == :no_number
  expect problem_with("1,2026-01-05,writ,A,,,") == :repeated_case("1")
  expect problem_with("2,2026-01-04,writ,A,,,") == :out_of_order
  expect problem_with("2,2026-01-05,tax,A,,,") == :unknown_type("tax")
  expect problem_with("2,2026-01-05,writ,C,,,") == :unknown_judge("C")
  expect problem_with("2,2026-01-05,writ,A,,,B C") == :unknown_judge("C")
  expect problem_with("2,2026-01-05,writ,A,old,C,") == :unknown_judge("C")
  expect problem_with("2,2026-01-05,writ,A,,B,") == :stray_earlier_judge
  expect problem_with("2,2026-01-05,writ,A,1,B,") == :stray_earlier_judge
  expect second_case("2,2026-02-30,writ,A,,,") fails csv.RecordError { column: "date", .. }
}

test "a case can't follow itself or a later one" {
  expect problem_with("2,2026-01-05,writ,A,2,,") == :unknown_earlier_case("2")
  expect problem_with("2,2026-01-05,writ,A,2,A,") == :followed_too_soon("2")
  expect second_case("2,2026-01-05,writ,A,3,A,\n3,2026-01-05,writ,B,,,") fails LogError {
    line: 4,
    problem: :followed_too_soon("3"),
  }
}

test "a case from before the log can't have had two judges" {
  rows = "2,2026-01-05,writ,A,old,A,\n3,2026-01-05,writ,B,old,B,"
  expect with_second(rows) fails LogError { line: 4, problem: :two_earlier_judges("old") }
}

// Each row says who got its own case, and may say who got an earlier one.
test "a log is read just if its rows agree on every case" (seed: u64) {
  var rng = random.new(seed), source = "{header}", agrees = true
  var logged = Set<Int>(), before_log = Map<Int, Text>()
  for _ in 0..rng.between(1, 6) {
    (number, earlier) = (rng.below(40), rng.below(3))
    judge: Text = if rng.chance(0.8) { "A" } else { "B" }
    earlier_judge: Text = if logged.has(earlier) == rng.chance(0.95) { "" } else { judge }
    source.add("{number},2026-01-05,writ,{judge},{earlier},{earlier_judge},\n")

    if logged.has(earlier) != earlier_judge.is_empty() { agrees = false }
    if not logged.has(earlier) and before_log.get_or_insert(earlier, judge) != judge {
      agrees = false
    }

    if logged.has(number) or before_log.has(number) { agrees = false }
    logged.add(number)
  }

  if agrees {
    expect parse(source, court()).cases.size == logged.size
  } else {
    expect parse(source, court()) fails LogError { .. }
  }
}

test "a misspelled column is refused" {
  column = each("case", "date", "type", "judge", "follows", "recused")
  expect parse(
    "{header.replace(column, "x" + column)}1,2026-01-05,writ,A,,,\n",
    court(),
  ) fails csv.RecordError { .. }
}
