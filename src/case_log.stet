// The court's log: its cases in the order that they were assigned, and who got each.
import csv
import time { Date }
import ./keys { KeyReader, Keys }
import ./names { Key, NameIndex, NameList }
import ./rules { JudgeId, Rules, TypeId }

// A position in the log.
pub type CaseId = Size

// A position in some list, as a case stores it.
pub type Position = u32

// `numbers` has each case's number.
pub data CaseLog {
  cases: List<Case> = [],
  filings: List<Filing> = [],
  numbers: NameList = NameList.new(),
}

pub data Case { filing: Position, judge: Position?, follows: Link? }

// All that decides who may take a case. The cases that agree in it share one, and the filings are
// in the order of their dates.
pub data Filing { date: Date, case_type: TypeId, recused: List<JudgeId> }

// The earlier case that a related one must follow. If it's from before the log begins, all that's
// known of it is its judge.
pub type Link = in_log(case: Position) | before_log(judge: Position)

pub fn CaseLog.number(self, id: CaseId) -> Text { @numbers.at(id).utf8_lossy() }

// Returns who the log says got the case that this one follows.
pub inline fn CaseLog.earlier_judge(self, case: Case) -> JudgeId? {
  match try case.follows {
    :in_log(id) => @cases[id].judge
    :before_log(judge) => judge
  }
}

pub spec fn CaseLog.recused_from(self, case: Case) -> [JudgeId] {
  if case.filing < @filings.size { @filings[case.filing].recused } else { [] }
}

// Returns how many cases of each filing add workload.
pub fn CaseLog.loads(self, rules: Rules) -> List<Int> {
  claim result.size == @filings.size
  claim every filing, load in result { load == @load_of(rules, filing, @cases.size) }

  var loads = List.filled(@filings.size, 0)
  for case in @cases { loads[case.filing] += Int(case.adds_workload(rules)) }

  loads
}

// The same, for one filing and the first `end` cases.
pub spec fn CaseLog.load_of(self, rules: Rules, filing: Int, end: Int) -> Int {
  claim result >= 0

  if end <= 0 or end > @cases.size { return 0 }
  case = @cases[end - 1]
  adds = case.filing == filing and (case.follows is none or rules.related_cases_add_workload)
  @load_of(rules, filing, end - 1) + Int(adds)
}

pub fn Case.adds_workload(self, rules: Rules) -> Bool {
  @follows is none or rules.related_cases_add_workload
}

// An empty cell is none.
data Row {
  number: Text,
  date: Date,
  case_type: Text,
  judge: Text?,
  follows: Text?,
  earlier_judge: Text?,
  recused: Text?,
}

Row is csv.Csv {
  number as "case"
  case_type as "type"
}

pub type Problem =
  | no_number
  | repeated_case(Text)
  | out_of_order
  | unknown_type(Text)
  | unknown_judge(Text)
  | unknown_earlier_case(Text)
  | followed_too_soon(Text)
  | stray_earlier_judge
  | two_earlier_judges(Text)

pub data LogError { line: Size, problem: Problem }

LogError is Shown {
  fn text(self) -> Text {
    reason: Text = match @problem {
      :no_number => "the case has no number"
      :repeated_case(number) => "the case {number} is listed twice"
      :out_of_order => "the date is before the previous case's"
      :unknown_type(name) => "the rules have no case type {name}"
      :unknown_judge(code) => "the rules have no judge {code}"
      :unknown_earlier_case(number) =>
        "{number} isn't an earlier case, and there's no earlier_judge"
      :followed_too_soon(number) => "{number} comes after a case that follows it"
      :stray_earlier_judge => "earlier_judge is only for following a case that isn't in the log"
      :two_earlier_judges(number) => "an earlier row gives {number} a different earlier_judge"
    }

    "line {@line}: {reason}"
  }
}

// Adds the rows under a header, and returns its names. The columns `follows` and `recused` have to
// be there even if they're empty, or a misspelled header would turn related cases into evidence.
pub fn PartialLog.add_csv(edit self, source: Str, separator: csv.Separator) -> List<Text> {
  options = csv.RecordOptions { allow_missing: ["earlier_judge"], trim_cells: true }
  var reader = csv.named_reader(source, separator)
  header = reader.names.map(name => name.trim_chars(blank))
  for edit key_reader in @key_readers { key_reader.find_columns(header) }
  while reader.next() {
    row = reader.decode<Row>(options)
    @add(row.cells()) catch problem { fail LogError { line: reader.line, problem } }
    @add_keys(column => reader.row[column].trim_chars(blank).bytes)
  }

  reader.names
}

// What's trimmed from around a cell.
pub const blank = ascii_set(" \t")

// A row's cells, with no spaces around them. All are UTF-8.
pub data Cells {
  number: [u8],
  date: Date,
  case_type: [u8],
  judge: [u8],
  follows: [u8],
  earlier_judge: [u8],
  recused: [u8],
}

fn Row.cells(self) -> Cells {
  Cells {
    number: @number,
    date: @date,
    case_type: @case_type,
    judge: @judge?.bytes else [],
    follows: @follows?.bytes else [],
    earlier_judge: @earlier_judge?.bytes else [],
    recused: @recused?.bytes else [],
  }
}

pub type PartialLog {
  type_ids: Map<List<u8>, TypeId>,
  judge_ids: Map<List<u8>, Position>,
  cases: List<Case> = [],
  filings: List<Filing> = [],
  numbers: NameIndex = NameIndex.new(),
  numbers_before_log: NameIndex = NameIndex.new(),
  judges_before_log: List<Position> = [],  // who got each of those
  // The latest filing of each type that has no recusal, and today's others.
  usual_filings: List<Position?>,
  todays_recusals: Map<(TypeId, List<JudgeId>), Position> = Map(),
  key_readers: List<KeyReader>,  // one for each `--by`
}
  claim every case_type, usual in @usual_filings {
    if usual is some(id) {
      id < @filings.size and @filings[id].case_type == case_type and @filings[id].recused.is_empty()
    }
  }

  claim every key, id in @todays_recusals {
    id < @filings.size
      and @filings[id].date == @filings[@filings.size - 1].date
      and @filings[id].case_type == key.0
      and @filings[id].recused == key.1
  }

pub fn PartialLog.new(rules: Rules, by: [Text] = []) -> PartialLog {
  var log = PartialLog {
    type_ids: Map(),
    judge_ids: Map(),
    usual_filings: List.filled(rules.case_types.size, none),
    key_readers: by.map(names => KeyReader.new(names)),
  }

  for id, case_type in rules.case_types { log.type_ids[case_type.name.bytes] = id }
  for id, judge in rules.judges { log.judge_ids[judge.code.bytes] = u32(id) }
  log
}

pub fn PartialLog.size(self) -> Size { @cases.size }

// Makes room for this many cases in all.
pub fn PartialLog.reserve(edit self, total: Size) {
  @cases.reserve(total - @cases.size)
  @numbers.reserve(total)
}

// Says that this case number will soon be looked up. The index is too large for the cache.
pub inline fn PartialLog.prefetch(self, number: [u8]) { @numbers.prefetch(Key.of(number)) }

pub fn PartialLog.finish(take self) -> (CaseLog, List<Keys>) {
  PartialLog { cases, filings, numbers, key_readers, .. } = take self
  var all_keys = List<Keys>()
  for key_reader in take key_readers { all_keys.push(key_reader.finish()) }
  (CaseLog { cases, filings, numbers: numbers.into_list() }, all_keys)
}

// Notes the keys of the row that was just added. `cell` returns its cell in any column.
pub inline fn PartialLog.add_keys(edit self, cell: fn(Size) -> [u8]) {
  for edit key_reader in @key_readers { key_reader.add(cell) }
}

pub fn PartialLog.add(edit self, row: Cells) {
  // A row adds one case, which says what the row does, and changes no earlier case.
  claim (old @filings).is_prefix_of(@filings)
  claim if succeeds {
    @cases.size == old @cases.size + 1
      and (old @cases).is_prefix_of(@cases)
      and @is_case_of(row, @cases[@cases.size - 1])
  }

  if row.number.is_empty() { fail Problem.no_number }
  number = Key.of(row.number)
  if @numbers.find(number) is not none { fail Problem.repeated_case(row.number.utf8_lossy()) }
  if @filings.last() is some(previous) and row.date != previous.date {
    if row.date < previous.date { fail Problem.out_of_order }
    @todays_recusals.clear()
  }

  follows = @link(row)
  if @numbers_before_log.find(number) is not none {
    fail Problem.followed_too_soon(row.number.utf8_lossy())
  }

  case_type =
    @type_ids.get(row.case_type) else fail Problem.unknown_type(row.case_type.utf8_lossy())
  judge: Position? = if row.judge.is_empty() { none } else { @judge_id(row.judge) }
  filing = @filing_of(row, case_type)
  @numbers.push(number)
  @cases.push(Case { filing, judge, follows })
}

inline fn PartialLog.link(edit self, row: Cells) -> Link? {
  // A row that names an earlier case is never taken for an independent one.
  claim if succeeds { (result is none) == row.follows.is_empty() }

  if row.follows.is_empty() {
    if not row.earlier_judge.is_empty() { fail Problem.stray_earlier_judge }
    return none
  }

  number = Key.of(row.follows)
  if @numbers.find(number) is some(id) {
    if not row.earlier_judge.is_empty() { fail Problem.stray_earlier_judge }
    return :in_log(id)
  }

  if row.earlier_judge.is_empty() { fail Problem.unknown_earlier_case(row.follows.utf8_lossy()) }
  judge = @judge_id(row.earlier_judge)
  if @numbers_before_log.find(number) is some(id) {
    if @judges_before_log[id] != judge { fail Problem.two_earlier_judges(row.follows.utf8_lossy()) }
  } else {
    @numbers_before_log.push(number)
    @judges_before_log.push(judge)
  }

  :before_log(judge)
}

inline fn PartialLog.filing_of(edit self, row: Cells, case_type: TypeId) -> Position {
  proved require @todays_recusals.is_empty() or @filings.last()?.date == row.date
  claim (old @filings).is_prefix_of(@filings)
  claim if succeeds {
    @is_filing_of(row, result) and @filings[result].case_type == case_type
  }

  next = u32(@filings.size)
  if row.recused.is_empty() {
    if @usual_filings[case_type] is some(id) and @filings[id].date == row.date { return id }
    @usual_filings[case_type] = next
    @filings.push(Filing { date: row.date, case_type, recused: [] })
    return next
  }

  recused: List<JudgeId> = @judges_in(row.recused)
  id = @todays_recusals.get_or_insert((case_type, recused), next)
  if id == next { @filings.push(Filing { date: row.date, case_type, recused }) }
  id
}

fn PartialLog.judges_in(self, codes: [u8]) -> List<JudgeId> {
  claim if succeeds { @are_judges_in(codes, result) }

  codes.words().map(code => @judge_id(code))
}

spec fn PartialLog.is_case_of(self, row: Cells, case: Case) -> Bool {
  @is_filing_of(row, case.filing)
    and @type_ids.get(row.case_type) == @filings[case.filing].case_type
    and (case.judge is none) == row.judge.is_empty()
    and (case.judge is none or case.judge == @judge_ids.get(row.judge))
    and (case.follows is none) == row.follows.is_empty()
    and if case.follows is some(:before_log(judge)) { @judge_ids.get(row.earlier_judge) == judge }
}

// A filing that's shared with other cases still has this row's date and recusals.
spec fn PartialLog.is_filing_of(self, row: Cells, id: Int) -> Bool {
  filing = @filings.get(id) else return false
  filing.date == row.date and @are_judges_in(row.recused, filing.recused)
}

spec fn PartialLog.are_judges_in(self, cell: [u8], judges: [JudgeId]) -> Bool {
  codes = cell.word_list()
  judges.size == codes.size
    and every i, code in codes { @judge_ids.get(code) is some(judge) and judge == judges[i] }
}

inline fn PartialLog.judge_id(self, code: [u8]) -> Position {
  @judge_ids.get(code) else fail Problem.unknown_judge(code.utf8_lossy())
}
