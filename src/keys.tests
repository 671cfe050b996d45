import ./case_log
import ./rules

// Each row is a date, and then the cells under `columns`. Returns each case's label.
fn labels(by: Text, columns: Str, rows: [Text]) -> List<Text?> {
  var source = "case,type,judge,follows,recused,date,{columns}\n"
  for n, row in rows { source.add("{n},writ,A,,,{row}\n") }
  court = rules.parse(`{"case_types": [{"name": "writ"}], "judges": [{"code": "A"}]}`)
  read = case_log.parse_with_keys(source, court, [by]).1[0]
  expect Set.of(read.distinct).size == read.distinct.size
  read.ids.map(id => id.map(known => read.label(known)))
}

test "values are exact, but for the spaces around them, and an empty one gives no key" {
  rows = ["Acme", " Acme\t", `" Acme "`, "acme", "A  cme", "", " "].map(it => "2026-01-05,{it}")
  expect labels("party", " party ", rows)
    == ["party:Acme", "party:Acme", "party:Acme", "party:acme", "party:A  cme", none, none]
}

test "month is the date's, even if a column has that name" {
  expect labels("month+firm+type", "month,firm", [
    " 2026-01-31,x,F", "2026-02-01,,F", "2026-02-01,x,",
  ]) == ["month:2026-01 firm:F type:writ", "month:2026-02 firm:F type:writ", none]
}

test "a name has to be just one column's" {
  rows: List<Text> = ["2026-01-05,a,b,c,d"]
  columns = "firm,,party, party"
  expect labels("firm", columns, rows) == ["firm:a"]
  expect labels("firm+Firm", columns, rows) fails ColumnError.missing("Firm")
  expect labels(each("", "firm+"), columns, rows) fails ColumnError.missing("")
  expect labels("party", columns, rows) fails ColumnError.repeated("party")
}
