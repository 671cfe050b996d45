import ./breaches
import ./courts { any_court, court, on_leave }

test "leave, recusal and the type of case each rule a judge out" {
  docket = court(
    [`"A"`, on_leave("B"), `"C", "hears": ["writ"]`],
    ["1,9,writ", "2,10,writ", "3,19,appeal", "4,19,appeal,,,,A", "5,20,appeal,,,,A"],
  )

  expect List.filled_by(5, id => copy docket.entry(id).eligible)
    == [[0, 1, 2], [0, 2], [0], [], [1]]
  expect [0, 1, 2].map(id => obstacle(docket.rules, docket.entry(3).filing, id))
    == [:recused, :on_leave, :other_type]
}

test "only an independent case that went to an eligible judge is evidence" {
  docket = court(
    [`"A"`, `"B"`],
    [
      "drawn,1,writ,A",
      "related,1,writ,A,drawn",
      "related and drawn,1,writ,B,drawn,,A",
      "related to last year's,1,writ,B,old,B",
      "unassigned,1,writ,",
      "ineligible,1,writ,A,,,A",
    ],
  )

  for id in 0..docket.size() { expect docket.candidates[id] == (id == 0) }
}

test "the misassigned cases are the breaches, apart from those for a lead" (seed: u64) {
  docket = any_court(seed)
  listed = breaches.find(docket).filter(breach => breach.fault is not :too_far_ahead(_))
  for id, is_found in docket.misassigned {
    expect is_found == listed.any(breach => breach.case == id)
  }
}
