part of candidates

proof fn luck_changes_no_case(a: Docket, b: Docket, id: Int) {
  require differ_by_luck(a, b), 0 <= id < a.log.cases.size
  decreases id
  claim head_of(a.rules, a.log, id) == head_of(b.rules, b.log, id)
  claim could_count(a.rules, a.log, id) == could_count(b.rules, b.log, id)

  if a.log.cases[id].follows is some(:in_log(earlier)) { luck_changes_no_case(a, b, earlier) }
}

proof fn luck_changes_no_family(a: Docket, b: Docket, head: Int, end: Int) {
  require differ_by_luck(a, b), 0 <= end <= a.log.cases.size
  decreases end
  claim countable_members(a.rules, a.log, head, end) == countable_members(b.rules, b.log, head, end)

  if end > 0 {
    luck_changes_no_case(a, b, end - 1)
    luck_changes_no_family(a, b, head, end - 1)
  }
}
