part of groups

// What counting relies on. A group's cases are candidates, and it has all their eligible judges.
pub spec fn Groups.suit(self, rules: Rules, log: CaseLog, candidates: [Bool]) -> Bool {
  opaque
  (every group in @list { group.by < @ids.size and are_in_order(rules, group.judges) })
    and every by, ids in @ids {
      ids.size == log.cases.size and every id, group in ids {
        if group is some(own) {
          own < @list.size
            and @list[own].by == by
            and can_hold(rules, log, candidates, @list[own], id)
        }
      }
    }
}

spec fn can_hold(rules: Rules, log: CaseLog, candidates: [Bool], group: Group, id: Int) -> Bool {
  0 <= id < candidates.size and candidates[id] and every judge in 0..rules.judges.size {
    if is_open_to(rules, log, id, judge) { group.judges.has(judge) }
  }
}

spec fn are_in_order(rules: Rules, judges: [JudgeId]) -> Bool {
  (every judge in judges { judge < rules.judges.size }) and every j in 0..judges.size {
    every i in 0..j { judges[i] < judges[j] }
  }
}

spec fn are_different(keys: [Size]) -> Bool {
  every j in 0..keys.size {
    every i in 0..j { keys[i] != keys[j] }
  }
}

// Each key's members are its candidates among the first `end` cases.
spec fn are_members(docket: Docket, keys: Keys, members: [[CaseId]], end: Int) -> Bool {
  members.size == keys.distinct.size and every key, cases in members {
    cases.size == candidates_with(docket.candidates, keys, key, end)
      and (every id in cases { is_candidate_with(docket.candidates, keys, key, id) })
      and every id in 0..min(end, docket.log.cases.size) {
        if is_candidate_with(docket.candidates, keys, key, id) { cases.has(id) }
      }
  }
}

spec fn are_numbered(
  docket: Docket,
  keys: Keys,
  compared: [Size],
  first: Int,
  ids: [Position?],
) -> Bool {
  ids.size == docket.log.cases.size and every id, group in ids {
    (if group is some(own) { first <= own < first + compared.size }) and every i, key in compared {
      (group is some(own) and own == first + i)
        == is_candidate_with(docket.candidates, keys, key, id)
    }
  }
}
