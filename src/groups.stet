// The groups of cases that `--by` asks for. A *group* is the evidence that has one key, and only
// those that are large enough to compare are kept.
import ./case_log { CaseId, Position }
import ./docket { Docket }
import ./keys { Keys }
import ./rules { JudgeId }

// A position in `Groups.list`.
pub type GroupId = Size

// `by` is the position of its `--by`, and `key` that of its key among that one's. `judges` are
// those who are eligible for any of its cases, in order.
pub data Group { by: Size, key: Size, label: Text, judges: List<JudgeId> }

// `list` is in the order that they're printed. `ids` has each case's group, by `--by` and then by
// case.
pub data Groups { list: List<Group> = [], ids: List<List<Position?>> = [] }

pub type MinCases = Int where it >= 1

pub fn Groups.of(docket: Docket, all_keys: [Keys], min_cases: MinCases) -> Groups {
  var groups = Groups {}
  for keys in all_keys { groups.add(docket, keys, min_cases) }
  groups
}

pub fn Groups.share_count(self) -> Int { @list.sum(group => group.judges.size) }

fn Groups.add(edit self, docket: Docket, keys: Keys, min_cases: MinCases) {
  members = evidence_by_key(docket, keys)
  var compared = List<Size>.filled_by(members.size, key => key)
  compared.retain(key => members[key].size >= min_cases)
  compared.sort_with((a, b) => keys.distinct[a] < keys.distinct[b])

  var ids = List<Position?>.filled(docket.size(), none)
  for key in compared {
    for id in members[key] { ids[id] = u32(@list.size) }
    judges = eligible_for_any(docket, members[key])
    @list.push(Group { by: @ids.size, key, label: keys.label(key), judges })
  }

  @ids.push(ids)
}

fn evidence_by_key(docket: Docket, keys: Keys) -> List<List<CaseId>> {
  require keys.ids.size == docket.size()

  var members = List<List<CaseId>>.filled(keys.distinct.size, [])
  for id, key in keys.ids {
    if key is some(known) and docket.entry(id).is_evidence() { members[known].push(id) }
  }

  members
}

fn eligible_for_any(docket: Docket, cases: [CaseId]) -> List<JudgeId> {
  var is_found = List.filled(docket.rules.judges.size, false)
  for id in cases {
    for judge in docket.entry(id).eligible { is_found[judge] = true }
  }

  List<JudgeId>.filled_by(is_found.size, judge => judge).filter(judge => is_found[judge])
}

// Whether a case is in a group.
pub spec fn Groups.has(self, group: Int, id: Int) -> Bool {
  by = @list.get(group)?.by else return false
  ids = @ids.get(by) else return false
  0 <= id < ids.size and ids[id] is some(own) and own == group
}
