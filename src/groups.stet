// The groups of cases that `--by` asks for. A *group* is the candidates that have one key, and
// only those that are large enough to compare are kept.
part proofs/groups

import ./case_log { CaseId, CaseLog, Position }
import ./docket { Docket }
import ./eligibility { is_open_to }
import ./keys { Keys }
import ./rules { JudgeId, Rules }

// A position in `Groups.list`.
pub type GroupId = Size

// `by` is the position of its `--by`, and `key` that of its key among that one's. `judges` are
// those who are eligible for any of its cases, in order.
pub data Group { by: Size, key: Size, label: Text, judges: List<JudgeId> }

// `list` is in the order that they're printed. `ids` has each case's group, by `--by` and then by
// case.
pub data Groups { list: List<Group> = [], ids: List<List<Position?>> = [], min_cases: MinCases = 1 }

pub type MinCases = Int where it >= 1

pub fn Groups.of(docket: Docket, all_keys: [Keys], min_cases: MinCases) -> Groups {
  claim result.suit(docket.rules, docket.log, docket.candidates)
  claim result.are_formed(docket.rules, docket.log, docket.candidates, all_keys, min_cases)

  var groups = Groups { min_cases }
  for keys in all_keys { groups.add(docket, keys, min_cases) }
  groups
}

pub fn Groups.share_count(self) -> Int { @list.sum(group => group.judges.size) }

fn Groups.add(edit self, docket: Docket, keys: Keys, min_cases: MinCases) {
  spec rules = docket.rules
  spec log = docket.log
  proved require @suit(rules, log, docket.candidates)
  claim @suit(rules, log, docket.candidates)
  claim @ids.size == old @ids.size + 1 and (old @ids).is_prefix_of(@ids)
  claim (old @list).is_prefix_of(@list)
  claim every id in old @list.size..@list.size { @list[id].by == old @ids.size }
  claim @are_formed_for(rules, log, docket.candidates, old @ids.size, keys, min_cases)

  members = candidates_by_key(docket, keys)
  compared = compared_keys(keys, members, min_cases)
  (by, first) = (@ids.size, @list.size)
  @ids.push(number_cases(docket, keys, members, compared, first))
  @list.append(compared.map(key => {
    Group { by, key, label: keys.label(key), judges: eligible_for_any(docket, members[key]) }
  }))
}

// Returns the keys that have enough cases, in the order of their values.
fn compared_keys(keys: Keys, members: [List<CaseId>], min_cases: MinCases) -> List<Size> {
  claim every key in result { key < members.size and members[key].size >= min_cases }
  claim every key, cases in members { cases.size < min_cases or result.has(key) }
  claim are_different(result)

  var compared = List<Size>.filled_by(members.size, key => key)
  compared.retain(key => members[key].size >= min_cases)
  compared.sort_with((a, b) => keys.distinct[a] < keys.distinct[b])
  compared
}

// Returns each case's group, if those of the compared keys are numbered from `first`.
fn number_cases(
  docket: Docket,
  keys: Keys,
  members: [List<CaseId>],
  compared: [Size],
  first: Size,
) -> List<Position?> {
  proved require are_members(docket, keys, members, docket.log.cases.size), are_different(compared)
  claim are_numbered(docket, keys, compared, first, result)

  var ids = List<Position?>.filled(docket.size(), none)
  for i, key in compared {
    spec before = ids
    for done, id in members[key] {
      invariant every other, group in ids {
        if members[key][..done].has(other) {
          group is some(own) and own == first + i
        } else {
          group == before[other]
        }
      }

      ids[id] = u32(first + i)
    }
  }

  ids
}

fn candidates_by_key(docket: Docket, keys: Keys) -> List<List<CaseId>> {
  require keys.ids.size == docket.size()
  claim are_members(docket, keys, result, docket.log.cases.size)

  var members = List<List<CaseId>>.filled(keys.distinct.size, [])
  for id, key in keys.ids {
    invariant are_members(docket, keys, members, id)

    if key is some(known) and docket.candidates[id] { members[known].push(id) }
  }

  members
}

fn eligible_for_any(docket: Docket, cases: [CaseId]) -> List<JudgeId> {
  claim are_in_order(docket.rules, result)
  claim every judge in 0..docket.rules.judges.size {
    result.has(judge) == any id in cases { docket.is_open_to(id, judge) }
  }

  var is_found = List.filled(docket.rules.judges.size, false)
  for done, id in cases {
    invariant every judge, flag in is_found {
      flag == any other in cases[..done] { docket.is_open_to(other, judge) }
    }

    spec before = is_found
    eligible = docket.entry(id).eligible
    for seat, judge in eligible {
      invariant every other, flag in is_found {
        flag == (before[other] or eligible[..seat].has(other))
      }

      is_found[judge] = true
    }
  }

  List<JudgeId>.filled_by(is_found.size, judge => judge).filter(judge => is_found[judge])
}

// Whether a case is in a group.
pub spec fn Groups.has(self, group: Int, id: Int) -> Bool {
  by = @list.get(group)?.by else return false
  ids = @ids.get(by) else return false
  0 <= id < ids.size and ids[id] is some(own) and own == group
}

// These are the groups that each `--by` asks for, and no others.
pub spec fn Groups.are_formed(
  self,
  rules: Rules,
  log: CaseLog,
  candidates: [Bool],
  all_keys: [Keys],
  min_cases: Int,
) -> Bool {
  @ids.size == all_keys.size
    and @min_cases == min_cases
    and (every group in @list { group.by < all_keys.size })
    and every by, keys in all_keys { @are_formed_for(rules, log, candidates, by, keys, min_cases) }
}

// A key has a group just if it has enough candidates. The group has exactly those cases, and the
// judges who are eligible for any of them.
spec fn Groups.are_formed_for(
  self,
  rules: Rules,
  log: CaseLog,
  candidates: [Bool],
  by: Int,
  keys: Keys,
  min_cases: Int,
) -> Bool {
  (every key in 0..keys.distinct.size {
    is_enough = candidates_with(candidates, keys, key, log.cases.size) >= min_cases
    is_enough == any group in @list { group.by == by and group.key == key }
  })
    and every at, group in @list {
      if group.by == by {
        group.key < keys.distinct.size
          and (every id in 0..log.cases.size {
            @has(at, id) == is_candidate_with(candidates, keys, group.key, id)
          })
          and has_its_judges(rules, log, candidates, keys, group)
      }
    }
}

spec fn has_its_judges(
  rules: Rules,
  log: CaseLog,
  candidates: [Bool],
  keys: Keys,
  group: Group,
) -> Bool {
  every judge in 0..rules.judges.size {
    group.judges.has(judge) == any id in 0..log.cases.size {
      is_candidate_with(candidates, keys, group.key, id) and is_open_to(rules, log, id, judge)
    }
  }
}

spec fn is_candidate_with(candidates: [Bool], keys: Keys, key: Int, id: Int) -> Bool {
  0 <= id < candidates.size
    and candidates[id]
    and id < keys.ids.size
    and keys.ids[id] is some(own)
    and own == key
}

// How many of the first `end` cases are candidates, and have this key.
spec fn candidates_with(candidates: [Bool], keys: Keys, key: Int, end: Int) -> Int {
  if end <= 0 { return 0 }
  candidates_with(candidates, keys, key, end - 1)
    + Int(is_candidate_with(candidates, keys, key, end - 1))
}
