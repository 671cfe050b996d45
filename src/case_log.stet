// The court's log: its cases in the order that they were assigned, and who got each.
import csv
import time { Date }
import ./rules { JudgeId, Rules, TypeId }

// A position in the log.
pub type CaseId = Size

// A position in some list, as a case stores it. The value that's left out stands for none.
pub type Position = u32 where it < u32.max_value()

// `numbers` has each case's number.
pub data CaseLog { cases: List<Case> = [], filings: List<Filing> = [], numbers: List<Text> = [] }

pub data Case { filing: Position, judge: Position?, follows: Link? }

// All that decides who may take a case. The cases that agree in it share one, and the filings are
// in the order of their dates.
pub data Filing { date: Date, case_type: TypeId, recused: List<JudgeId> }

// The earlier case that a related one must follow. If it's from before the log begins, all that's
// known of it is its judge.
pub type Link = in_log(case: Position) | before_log(judge: Position)

pub fn Case.adds_workload(self, rules: Rules) -> Bool {
  @follows is none or rules.related_cases_add_workload
}

// An empty cell is none.
data Row {
  number: Text,
  date: Date,
  case_type: Text,
  judge: Text?,
  follows: Text?,
  earlier_judge: Text?,
  recused: Text?,
}

Row is csv.Csv {
  number as "case"
  case_type as "type"
}

pub type Problem =
  | no_number
  | repeated_case(Text)
  | out_of_order
  | unknown_type(Text)
  | unknown_judge(Text)
  | unknown_earlier_case(Text)
  | followed_too_soon(Text)
  | stray_earlier_judge

pub data LogError { line: Size, problem: Problem }

LogError is Shown {
  fn text(self) -> Text {
    reason: Text = match @problem {
      :no_number => "the case has no number"
      :repeated_case(number) => "the case {number} is listed twice"
      :out_of_order => "the date is before the previous case's"
      :unknown_type(name) => "the rules have no case type {name}"
      :unknown_judge(code) => "the rules have no judge {code}"
      :unknown_earlier_case(number) =>
        "{number} isn't an earlier case, and there's no earlier_judge"
      :followed_too_soon(number) => "{number} comes after a case that follows it"
      :stray_earlier_judge => "earlier_judge is only for following a case that isn't in the log"
    }

    "line {@line}: {reason}"
  }
}

// Reads a log from CSV. The columns `follows` and `recused` have to be there even if they're empty,
// or a misspelled header would turn related cases into evidence.
pub fn parse(source: Str, rules: Rules) -> CaseLog {
  options = csv.RecordOptions { allow_missing: ["earlier_judge"], trim_cells: true }
  var reader = csv.named_reader(source, csv.guess_separator(source)), log = PartialLog {}
  while reader.next() {
    row = reader.decode<Row>(options)
    log.add(row, rules) catch problem { fail LogError { line: reader.line, problem } }
  }

  take log.log
}

type PartialLog {
  log: CaseLog = CaseLog {},
  ids: Map<Text, Position> = Map(),
  numbers_before_log: Set<Text> = Set(),
  todays_filings: Map<(TypeId, List<JudgeId>), Position> = Map(),
}

fn PartialLog.add(edit self, row: Row, rules: Rules) {
  number = row.number
  if number.is_empty() { fail Problem.no_number }
  if @ids.has(number) { fail Problem.repeated_case(number) }
  if @log.filings.last() is some(previous) {
    if row.date < previous.date { fail Problem.out_of_order }
    if row.date > previous.date { @todays_filings.clear() }
  }

  follows = @link(row, rules)
  if @numbers_before_log.has(number) { fail Problem.followed_too_soon(number) }

  case_type = rules.find_type(row.case_type) else fail Problem.unknown_type(row.case_type)
  judge = row.judge.map(code => u32(judge_id(rules, code)))
  recused = (row.recused else "").words().map(code => judge_id(rules, code))
  filing = @todays_filings.get_or_insert((case_type, recused), u32(@log.filings.size))
  if filing == @log.filings.size {
    @log.filings.push(Filing { date: row.date, case_type, recused })
  }

  @ids[number] = u32(@log.cases.size)
  @log.numbers.push(number)
  @log.cases.push(Case { filing, judge, follows })
}

fn PartialLog.link(edit self, row: Row, rules: Rules) -> Link? {
  // A row that names an earlier case is never taken for an independent one.
  claim if succeeds { (result is none) == (row.follows is none) }

  number = row.follows else {
    if row.earlier_judge is not none { fail Problem.stray_earlier_judge }
    return none
  }

  if @ids.get(number) is some(id) {
    if row.earlier_judge is not none { fail Problem.stray_earlier_judge }
    return :in_log(id)
  }

  code = row.earlier_judge else fail Problem.unknown_earlier_case(number)
  @numbers_before_log.add(number)
  :before_log(u32(judge_id(rules, code)))
}

fn judge_id(rules: Rules, code: Str) -> JudgeId {
  rules.find_judge(code) else fail Problem.unknown_judge(code)
}
