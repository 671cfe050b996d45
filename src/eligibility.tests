import ./courts { court, on_leave }

test "leave, recusal and the type of case each rule a judge out" {
  docket = court(
    [`"A"`, on_leave("B"), `"C", "hears": ["writ"]`],
    ["1,9,writ", "2,10,writ", "3,19,appeal", "4,19,appeal,,,,A", "5,20,appeal,,,,A"],
  )

  expect List.filled_by(5, id => copy docket.entry(id).eligible)
    == [[0, 1, 2], [0, 2], [0], [], [1]]
  expect [0, 1, 2].map(id => obstacle(docket.rules, docket.entry(3).filing, id))
    == [:recused, :on_leave, :other_type]
}
