import ./courts { court }

test "breaches count, a case can be in several columns, and a judge named twice counts once" {
  rows: List<Text> = ["1,1,writ,A,,,A", "2,1,writ,B,1,,C A C", "3,1,writ,,1,,C", "4,1,writ,C,old,A"]
  expect by_judge(court([`"A"`, `"B"`, `"C"`, `"D"`], rows)) == [
    Trusted { related: 0, with_recusal: 1, recused: 2 },
    Trusted { related: 1, with_recusal: 1, recused: 0 },
    Trusted { related: 1, with_recusal: 0, recused: 2 },
    Trusted {},
  ]
}
