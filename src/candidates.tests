import ./breaches
import ./courts { any_court, court, on_leave, with_redrawn }

test "only an independent case that went to an eligible judge is a candidate" {
  docket = court(
    [`"A"`, `"B"`],
    [
      "drawn,1,writ,A",
      "related,1,writ,A,drawn",
      "related and drawn,1,writ,B,drawn,,A",
      "related to last year's,1,writ,B,old,B",
      "unassigned,1,writ,",
      "ineligible,1,writ,A,,,A",
    ],
  )

  for id in 0..docket.size() { expect docket.candidates[id] == (id == 0) }
}

test "a related case is a candidate if it could be redrawn, and is no breach" {
  (row, is_candidate) = each(
    ("writ,B,old,A,A", true),
    ("writ,A,old,A,B", false),
    ("writ,B,to A,,A", true),
    ("appeal,A,to A", true),  // A replay could give the earlier case to C.
    ("appeal,A,to A,,B", false),
    ("writ,A,to A,,B", false),
    ("writ,A,to A", false),
    ("writ,A,only A,,B", false),
    ("appeal,A,only A", false),
    ("writ,A,wrongly to B,,B", true),
    ("writ,B,wrongly to B", false),
    ("writ,A,closed,,B", true),
    ("writ,B,closed", false),
    ("appeal,A,wrongly to C,,B", true),
    ("writ,,old,A,A", false),
    ("writ,A,old,A,A", false),
    ("writ,C,to A,,B", false),
  )

  rows: List<Text> = [
    "to A,1,writ,A",
    "only A,1,writ,A,,,B C",
    "wrongly to B,1,writ,B,,,B",
    "wrongly to C,1,appeal,C",
    "closed,1,writ,B,,,A B C",
    "related,1,{row}",
  ]

  expect court([`"A"`, `"B"`, `"C", "hears": ["writ"]`], rows, redrawn: true).candidates
    == [true, true, false, false, false, is_candidate]
}

test "each head has ten candidates in its family, and isn't one of them" {
  // The first row is a breach, so the cases that follow it are anchored.
  (head, is_candidate) = each(
    ("writ,B", true),
    ("writ,B,old,C,C", true),
    ("writ,B,old,B", false),
    ("writ,B,breach,,C", true),
  )

  var rows: List<Text> = ["breach,1,writ,C,,,C", "x,1,{head}", "y,1,{head}"]
  rows.append(["x0,1,writ,B,x", "y0,1,writ,B,y,,A"])
  for n in 1..=11 { rows.append(["x{n},10,writ,B,x0", "y{n},10,writ,B,y"]) }
  candidates = court([on_leave("A"), `"B"`, `"C"`], rows, redrawn: true).candidates
  expect candidates[..5] == [false, is_candidate, is_candidate, false, false]
  expect candidates[5..] == List.filled(20, true) + [false, false]
}

test "counting redrawn cases changes no breach" (seed: u64) {
  docket = any_court(seed)
  expect breaches.find(with_redrawn(docket, seed)) == breaches.find(docket)
}
