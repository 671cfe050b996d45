import ./courts { any_court, any_keys, court }

fn labels(docket: Docket) -> List<Text> { docket.groups.list.map(group => group.label) }

test "only a candidate is in a group, or counts toward its size" {
  rows: List<Text> = [
    "1,1,writ,A,,,,Acme", "related,1,writ,A,1,,,Acme", "ineligible,1,writ,A,,,A,Acme",
    "unassigned,1,writ,,,,,Acme", "5,1,writ,B,,,,", "6,1,writ,B,,,,Acme",
  ]

  groups = court([`"A"`, `"B"`], rows, by: ["party"], min_cases: 2).groups
  expect groups.ids == [[0, none, none, none, none, 0]]
  expect labels(court([`"A"`, `"B"`], rows, by: ["party"], min_cases: 3)).is_empty()
}

test "a group has the judges who are eligible for any of its cases" {
  judges: List<Text> = [`"A"`, `"B"`, `"C"`, `"D", "hears": ["appeal"]`]
  rows: List<Text> = ["1,1,writ,C,,,A B,Acme", "2,1,writ,C,,,B,Acme", "3,1,appeal,C,1,,,Acme"]
  expect court(judges, rows, by: ["party"]).groups.list.map(group => group.judges) == [[0, 2]]
}

test "groups go by their option, and then by their values' bytes, first name first" {
  var rows = List<Text>()
  for n, cells in ["a,z", "é,a", "a b,a", "Z,z", "a,10", "a,9"] {
    rows.push("{n},1,writ,A,,,,{cells}")
  }

  expect labels(court([`"A"`], rows, by: ["party+firm", "month"])) == [
    "party:Z firm:z", "party:a firm:10", "party:a firm:9", "party:a firm:z", "party:a b firm:a",
    "party:é firm:a", "month:2026-01",
  ]
}

test "different values make different groups, though they'd be the same if joined" {
  cells = each(["ab,c", "a,bc"], ["x firm:y,z", "x,y firm:z"])
  rows: List<Text> = ["1,1,writ,A,,,,{cells[0]}", "2,1,writ,A,,,,{cells[1]}"]
  expect labels(court([`"A"`], rows, by: ["party+firm"])).size == 2
}

test "a case is in its key's group just if it and enough others are candidates" (seed: u64) {
  (docket, min_cases) = (any_court(seed), each(1, 3))
  all_keys = any_keys(docket, seed)
  groups = Groups.of(docket, all_keys, min_cases)
  candidates = List<CaseId>.filled_by(docket.size(), id => id).filter(id => docket.candidates[id])
  for by, keys in all_keys {
    for id, key in keys.ids {
      is_enough = candidates.count(other => keys.ids[other] == key) >= min_cases
      found = groups.ids[by][id].map(group => u32(groups.list[group].key))
      expect found == if candidates.has(id) and is_enough { key } else { none }
    }
  }
}
