import ./courts { court }

test "each fault is put in words" {
  rules = court([`"A"`, `"B"`], []).rules
  expect describe(rules, none, :unassigned) == "went to nobody, though a judge was eligible"
  expect describe(rules, 0, :ineligible(:on_leave)) == "went to A, who was on leave"
  expect describe(rules, 0, :ineligible(:other_type)) == "went to A, who doesn't hear this type"
  expect describe(rules, 0, :did_not_follow(1))
    == "went to A, but had to follow its earlier case to B"
  expect describe(rules, 1, :too_far_ahead(2005))
    == "went to B, whose lead of 20.05 was over the limit"
}

test "a p-value is rounded up" {
  expect [1, 500, 501, 10_001].map(as_odd => p_value(Chance { as_odd, runs: 10_001 }))
    == ["0.0001", "0.0500", "0.0501", "1.0000"]
}
