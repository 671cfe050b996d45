// Reads the log a piece at a time, so that the file is never in memory. Ordinary rows are split
// here. At any other row, and so at any mistake in the CSV, the rest of the piece goes to the CSV
// library.
import csv
import masks
import time { Date }
import ./case_log { CaseLog, Cells, LogError, PartialLog, blank }
import ./keys { ColumnError, Keys }
import ./pieces { Cutter }
import ./rules { Rules }

pub type ReadError = not_utf8 | mistake(Text)

pub type LogReader { cutter: Cutter, rows: RowReader }

// The file's size only says how much room to make, and may be 0.
pub fn LogReader.new(rules: Rules, by: [Text], file_size: Size) -> LogReader {
  LogReader { cutter: Cutter.new(), rows: RowReader { log: PartialLog.new(rules, by), file_size } }
}

pub fn LogReader.add(edit self, chunk: [u8]) { @cutter.add(chunk, piece => @rows.add(piece)) }

pub fn LogReader.finish(take self) -> (CaseLog, List<Keys>) {
  var rows = take @rows
  rows.add(@cutter.rest())
  if rows.mistake is some(message) { fail ReadError.mistake(message) }
  rows.log.finish()
}

// A mistake is held until the end, since a file in the wrong encoding should be refused for that.
type RowReader {
  log: PartialLog,
  file_size: Size,
  format: Format? = none,  // until the first piece is read
  lines_read: Int = 0,
  mistake: Text? = none,
}

// `header` is the first row, written out again.
data Format { separator: csv.Separator, header: Text, columns: Columns? }

fn RowReader.add(edit self, piece: [u8]) {
  text = piece.utf8() else fail ReadError.not_utf8
  if @mistake is none {
    @add_text(text) catch e { @mistake = "{e}" }
  }
}

fn RowReader.add_text(edit self, text: Str) {
  format = @format else return @add_first(text)
  var rest = text
  if format.columns is some(columns) {
    rest = text[add_ordinary(text, format.separator, columns, edit @lines_read, edit @log)..]
  }

  if rest.is_empty() { return }
  shift = @lines_read - format.header.count("\n")
  _ = @log.add_csv(format.header + rest, format.separator) catch e {
    match e {
      csv.ParseError(error) => fail csv.ParseError { ..error, line: error.line + shift }
      csv.RecordError(error) => fail csv.RecordError { ..error, line: error.line + shift }
      LogError(error) => fail LogError { ..error, line: error.line + shift }
      ColumnError(error) => fail error
    }
  }

  @lines_read += rest.count("\n")
}

fn RowReader.add_first(edit self, text: Str) {
  separator = csv.guess_separator(text)
  names = @log.add_csv(text, separator)
  @lines_read = text.count("\n")
  if @file_size > text.size > 0 { @log.reserve(@log.size() * (@file_size / text.size + 1)) }

  // A reader drops one byte-order mark, so this one keeps it from changing the first name.
  var header = csv.Writer.for_programs(separator, line_ending: :lf)
  header.write_row(names)
  @format = Format { separator, header: "\u{feff}{header.take_text()}", columns: Columns.of(names) }
}

// Where each cell is in a row of `count`.
data Columns {
  count: Size,
  number: Size,
  date: Size,
  case_type: Size,
  judge: Size,
  follows: Size,
  earlier_judge: Size?,
  recused: Size,
}

// Returns none if there's any doubt.
fn Columns.of(written: [Text]) -> Columns? {
  names = written.map(name => name.trim_chars(blank))
  if names.count(name => not name.is_empty())
      != Set.of(names.filter(name => not name.is_empty())).size {
    return none
  }

  Columns {
    count: names.size,
    number: try names.find("case"),
    date: try names.find("date"),
    case_type: try names.find("type"),
    judge: try names.find("judge"),
    follows: try names.find("follows"),
    earlier_judge: names.find("earlier_judge"),
    recused: try names.find("recused"),
  }
}

const rows_ahead = 6

// Adds rows until one isn't ordinary, and returns where that starts. An ordinary row has no quotes,
// the right number of cells, a valid date, and LF or CR LF at its end.
fn add_ordinary(
  text: [u8],
  separator: u8,
  columns: Columns,
  edit lines_read: Int,
  edit log: PartialLog,
) -> Size {
  marks = find_marks(text, separator)
  var start: Size = 0, next_mark: Size = 0, day: Day? = none
  while next_mark + columns.count <= marks.size {
    first_mark = next_mark
    ends = marks[first_mark..][..columns.count]
    var line_end = ends[ends.size - 1]
    next_mark += columns.count
    if text[line_end] == '\r' and text.get(line_end + 1) == '\n' {
      line_end += 1
      next_mark += 1
    }

    if text[line_end] != '\n' or ends[..ends.size - 1].any(end => text[end] != separator) { break }

    // This is where a later row's cells would be, if the rows between are like this one.
    ahead = next_mark + rows_ahead * (next_mark - first_mark)
    if marks.slice(ahead - 1, ahead + columns.count) is some(later_marks) {
      later = Line { text, start: later_marks[0] + 1, ends: later_marks[1..] }
      log.prefetch(later.cell(columns.number))
      log.prefetch(later.cell(columns.follows))
    }

    line = Line { text, start, ends }
    written_date = line.cell(columns.date)
    if day is none or (day is some(known) and known.written != written_date) {
      day = Day.read(written_date)
    }

    today = day else break
    lines_read += 1
    log.add(line.cells(columns, today.date)) catch problem {
      fail LogError { line: lines_read, problem }
    }

    log.add_keys(column => line.cell(column))
    start = line_end + 1
  }

  start
}

// Most rows have the same date as the one before.
data Day { written: [u8], date: Date }

fn Day.read(written: [u8]) -> Day? {
  date = try Date.parse(written)
  if "{date}".bytes == written { Day { written, date } } else { none }
}

// A row that starts at `start`, and whose cells end at `ends`.
data Line { text: [u8], start: Size, ends: [Size] }

inline fn Line.cell(self, column: Size) -> [u8] {
  cell = @text[(if column == 0 { @start } else { @ends[column - 1] + 1 })..@ends[column]]
  if cell.is_empty() or (cell[0] > ' ' and cell[cell.size - 1] > ' ') { return cell }
  cell.trim_chars(blank)
}

inline fn Line.cells(self, columns: Columns, date: Date) -> Cells {
  Cells {
    number: @cell(columns.number),
    date,
    case_type: @cell(columns.case_type),
    judge: @cell(columns.judge),
    follows: @cell(columns.follows),
    earlier_judge: if columns.earlier_judge is some(column) { @cell(column) } else { [] },
    recused: @cell(columns.recused),
  }
}

// Returns the position of every byte that means something in CSV.
simd fn find_marks(text: [u8], separator: u8) -> List<Size> {
  var marks = List<Size>(), at: Size = 0
  marks.reserve(text.size / 4)
  while at + 64 <= text.size {
    var found = masks.bitmask_x64(k => is_mark(text[at + k], separator))
    while found != 0 {
      marks.push(at + masks.first_set_bit(found))
      found = masks.clear_first_set_bit(found)
    }

    at += 64
  }

  for i in at..text.size {
    if is_mark(text[i], separator) { marks.push(i) }
  }

  marks
}

inline fn is_mark(byte: u8, separator: u8) -> Bool {
  (byte == separator) | (byte == '\n') | (byte == '\r') | (byte == '"')
}
