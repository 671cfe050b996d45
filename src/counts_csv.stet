// Every count as CSV, for auditors who want to do their own sums.
import csv
import ./counts { Counts }
import ./rules { Rules }
import ./tally { Tally }

// There's a column for each judge, and a row for each type of case in the log and in each replay. A
// row with no type has the cases that were set aside.
pub fn write<E>(rules: Rules, actual: Tally, replays: Counts, add: fn([u8]) fails E) {
  var out = csv.Writer.for_people(',', line_ending: :lf)
  out.write_cell("replay")
  out.write_cell("type")
  for judge in rules.judges { out.write_cell(judge.code) }
  out.end_row()

  write_tally(edit out, rules, "actual", actual)
  add(out.take_text())
  var number = 0
  replays.each_tally(tally => {
    write_tally(edit out, rules, "{number}", tally)
    add(out.take_text())
    number += 1
  })
}

fn write_tally(edit out: csv.Writer, rules: Rules, name: Str, tally: Tally) {
  for id, case_type in rules.case_types {
    write_row(edit out, name, case_type.name, tally.evidence[id])
  }

  write_row(edit out, name, "", tally.set_aside)
}

fn write_row(edit out: csv.Writer, name: Str, type_name: Str, counts: [u32]) {
  out.write_cell(name)
  out.write_cell(type_name)
  for count in counts { out.write_cell("{count}") }
  out.end_row()
}
