// Every count as CSV, for auditors who want to do their own sums.
import csv
import ./counts { Counts }
import ./review { Review }
import ./tally { Tally }

// There's a column for each judge, and a row for each type of case in the log and in each replay. A
// row with no type has the cases that were set aside, and each group's row comes after that.
pub fn write<E>(review: Review, replays: Counts, add: fn([u8]) fails E) {
  var out = csv.Writer.for_people(',', line_ending: :lf)
  out.write_cell("replay")
  out.write_cell("type")
  for judge in review.rules.judges { out.write_cell(judge.code) }
  out.end_row()

  write_tally(edit out, review, "actual", review.actual)
  add(out.take_text())
  var number = 0
  replays.each_tally(tally => {
    write_tally(edit out, review, "{number}", tally)
    add(out.take_text())
    number += 1
  })
}

fn write_tally(edit out: csv.Writer, review: Review, name: Str, tally: Tally) {
  for id, case_type in review.rules.case_types {
    write_row(edit out, name, case_type.name, tally.evidence[id])
  }

  write_row(edit out, name, "", tally.set_aside)
  for id, group in review.groups {
    if review.shows_group(id) { write_row(edit out, name, group.label, tally.groups[id]) }
  }
}

fn write_row(edit out: csv.Writer, name: Str, type_name: Str, counts: [u32]) {
  out.write_cell(name)
  out.write_cell(type_name)
  for count in counts { out.write_cell("{count}") }
  out.end_row()
}
