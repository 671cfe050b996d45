import random
import ./rules

fn court() -> Rules {
  types = `[{"name": "writ"}, {"name": "ação"}]`
  rules.parse(`{"case_types": ` + types + `, "judges": [{"code": "A"}, {"code": "B"}]}`)
}

type Outcome = log((CaseLog, List<Keys>)) | refused(ReadError)

fn outcome(source: [u8], by: [Text], chunk_size: Size) -> Outcome {
  var reader = LogReader.new(court(), by, source.size)
  for chunk in source.chunks(chunk_size) {
    reader.add(chunk) catch e { return :refused(e) }
  }

  :log(reader.finish() catch e { return :refused(e) })
}

// The plain version, which gives the whole file to the CSV library.
fn plain_outcome(source: [u8], by: [Text]) -> Outcome {
  text = source.utf8() else return :refused(:not_utf8)
  :log(case_log.parse_with_keys(text, court(), by) catch e { return :refused(:mistake("{e}")) })
}

// A valid log that's longer than the first piece, in any of the ways that one might be written.
fn any_log(edit rng: random.Rng) -> List<u8> {
  separator = [",", ";", "\t", "|"][rng.below(4)]
  ending = ["\n", "\r\n"][rng.below(2)]
  var order = List<Size>.filled_by(8, column => column)
  if rng.chance(0.3) { order.truncate(7) }
  rng.shuffle(edit order)

  var text = if rng.chance(0.2) { "\u{feff}" } else { "" }
  for row in 0..rng.between(70, 90) {
    cells = any_row(edit rng, row, order.has(7))
    text.add(order.map(column => any_spelling(edit rng, cells[column])).join(separator))
    text.add(ending.repeat(if rng.chance(0.02) { 2 } else { 1 }))
  }

  copy (if rng.chance(0.3) { text.trim_end_chars(ascii_set("\r\n")) } else { text }).bytes
}

fn any_row(edit rng: random.Rng, row: Int, has_earlier_judge: Bool) -> List<Text> {
  note: Text = if rng.chance(0.05) { "two\nlines" } else { "note" }
  if row == 0 {
    return ["case", "date", "type", "judge", "follows", "recused", note, "earlier_judge"]
  }

  is_from_before = has_earlier_judge and rng.chance(0.1)
  is_related = row > 1 and rng.chance(0.2)
  [
    "{row}",
    "2026-01-{10 + row / 8}",
    ["writ", "ação"][rng.below(2)],
    ["A", "B", ""][rng.below(3)],
    if is_from_before { "old" } else if is_related { "{rng.between(1, row - 1)}" } else { "" },
    ["", "", "A", "B A"][rng.below(4)],
    note,
    if is_from_before { "B" } else { "" },
  ]
}

fn any_by(edit rng: random.Rng) -> List<Text> {
  ["case", "month+type", "recused+date"].filter(_ => rng.chance(0.5)).map(by => "{by}")
}

fn any_spelling(edit rng: random.Rng, cell: Str) -> Text {
  if cell.has('\n') or rng.chance(0.005) { return "\"{cell}\"" }
  if rng.chance(0.05) { " {cell} " } else { cell }
}

test "a valid log is read as the plain version reads it" (seed: u64) {
  var rng = random.new(seed)
  source = any_log(edit rng)
  by = any_by(edit rng)
  expected = plain_outcome(source, by)
  expect expected is :log(_)
  expect outcome(source, by, rng.between(1, 300)) == expected
}

test "reading the keys changes nothing else that's read" (seed: u64) {
  var rng = random.new(seed)
  source = any_log(edit rng)
  :log((log, _)) = outcome(source, any_by(edit rng), 100) else panic("the log is valid")
  expect outcome(source, [], 100) == :log((log, []))
}

test "a damaged log gets the plain version's answer, word for word" (seed: u64) {
  var rng = random.new(seed), source = any_log(edit rng)
  bytes = concat(["\"\r\n\t ,;|0179-AC", [u8(0xff), 0xc3, 0x0b]])
  for _ in 0..rng.between(1, 2) {
    // Most damage is after the first piece.
    at = source.size - 1 - rng.below(if rng.chance(0.8) { source.size / 5 } else { source.size })
    match rng.below(3) {
      0 => source[at] = bytes[rng.below(bytes.size)]
      1 => source.insert(at, bytes[rng.below(bytes.size)])
      else => _ = source.remove(at)
    }
  }

  by = any_by(edit rng)
  expect outcome(source, by, rng.between(1, 300)) == plain_outcome(source, by)
}

test "ordinary rows aren't left to the library" {
  ending = each("\n", "\r\n")
  text = "1,2026-01-05, writ ,A,,{ending}2,2026-01-06,writ,B,1,A{ending}"
  columns = Columns.of(["case", " date", "type", "judge", "follows", "recused"]) else panic("valid")
  var log = PartialLog.new(court()), lines = 0
  expect add_ordinary(text, ',', columns, edit lines, edit log) == text.size and lines == 2
}
