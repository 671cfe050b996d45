// How many cases each judge got, in the log or in one replay.
import ./candidates { head_of, is_early_in_family }
import ./case_log { CaseId, Position }
import ./docket { Docket }
import ./groups { GroupId }
import ./misassignment { is_misassigned }
import ./model { earlier_judge, has_case, judge_of, type_of }
import ./rules { TypeId }

// `evidence` is by type of case and then by judge. `set_aside` has each judge's other cases.
// `groups` counts some of the evidence again, by group and then by judge.
pub data Tally { evidence: List<List<u32>>, set_aside: List<u32>, groups: List<List<u32>> = [] }

// A *bucket* is some cases that are counted together. This says which.
pub type Contents = evidence(TypeId) | set_aside | group(GroupId)

// `judge_in` says who got each case of `year`, which only proofs look at. The claims need it to
// answer for any position, even one that it's never asked about.
pub fn Tally.of(
  docket: Docket,
  judge_in: pure fn(CaseId) -> Position?,
  year: ProofOnly<List<Position?>>,
) -> Tally {
  proved require year.size == docket.log.cases.size
  proved require every id in 0..year.size { judge_in(id) == year[id] }
  claim result == tally_of(docket, year)

  zeros = List.filled(docket.rules.judges.size, u32(0))
  var evidence = List.filled(docket.rules.case_types.size, zeros), set_aside = zeros
  for id in 0..docket.size() {
    invariant every case_type, counts in evidence {
      counts.size == docket.rules.judges.size
        and every judge, count in counts { count == count_of(docket, year, id, case_type, judge) }
    }

    invariant every judge, count in set_aside {
      count == count_of(docket, year, id, evidence.size, judge)
    }

    judge = judge_in(id) else continue
    if counts_as_evidence(docket, id, judge_in, year) {
      evidence[docket.entry(id).filing.case_type][judge] += 1
    } else {
      set_aside[judge] += 1
    }
  }

  Tally { evidence, set_aside, groups: count_groups(docket, judge_in, year) }
}

// Whether a related case was redrawn depends on who got its earlier case, so each run decides that
// for itself. Otherwise a replay would count cases that had to follow there.
inline fn counts_as_evidence(
  docket: Docket,
  id: CaseId,
  judge_in: pure fn(CaseId) -> Position?,
  year: ProofOnly<List<Position?>>,
) -> Bool {
  proved require year.size == docket.log.cases.size
  proved require every other in 0..year.size { judge_in(other) == year[other] }
  claim result == is_evidence(docket, year, id)

  if not docket.candidates[id] { return false }
  entry = docket.entry(id)
  entry.case.follows is none
    or (docket.earlier_judge(id, earlier => judge_in(earlier)) is some(judge)
      and not entry.eligible.has(judge))
}

fn count_groups(
  docket: Docket,
  judge_in: pure fn(CaseId) -> Position?,
  year: ProofOnly<List<Position?>>,
) -> List<List<u32>> {
  proved require year.size == docket.log.cases.size
  proved require every id in 0..year.size { judge_in(id) == year[id] }
  claim are_group_counts(docket, year, result, 0, docket.groups.ids.size)

  var groups = List.filled(docket.groups.list.size, List.filled(docket.rules.judges.size, u32(0)))
  for by, ids in docket.groups.ids {
    for id, group in ids {
      invariant are_group_counts(docket, year, groups, id, by)

      own = group else continue
      judge = judge_in(id) else continue
      if counts_as_evidence(docket, id, judge_in, year) { groups[own][judge] += 1 }
    }
  }

  groups
}

pub fn Tally.actual(docket: Docket) -> Tally {
  claim result == tally_of(docket, model.logged(docket))

  Tally.of(docket, id => docket.log.cases.get(id)?.judge, proof_only(model.logged(docket)))
}

// Returns how many of the log's related cases are evidence.
pub fn redrawn_in_log(docket: Docket) -> Int {
  claim result == related_evidence(docket, model.logged(docket), docket.log.cases.size)

  year: ProofOnly<List<Position?>> = proof_only(model.logged(docket))
  var count = 0
  for id, case in docket.log.cases {
    if case.follows is none { continue }
    count += Int(
      counts_as_evidence(docket, id, earlier => docket.log.cases.get(earlier)?.judge, year)
    )
  }

  count
}

// Returns each judge's count.
pub inline fn Tally.in_bucket(self, contents: Contents) -> [u32] {
  match contents {
    :evidence(id) => @evidence[id]
    :set_aside => @set_aside
    :group(id) => @groups[id]
  }
}

// The claims number the buckets. There's one for the evidence of each type, then one for all the
// other cases, and then one for each group.
pub spec fn bucket_number(types: Int, contents: Contents) -> Int {
  match contents {
    :evidence(id) => id
    :set_aside => types
    :group(id) => types + 1 + id
  }
}

pub spec fn bucket_count(docket: Docket) -> Int { group_bucket(docket, docket.groups.list.size) }

pub spec fn set_aside_bucket(docket: Docket) -> Int { docket.rules.case_types.size }

pub spec fn group_bucket(docket: Docket, group: Int) -> Int { set_aside_bucket(docket) + 1 + group }

// A candidate is evidence in a year if it's independent, or if that year redraws it.
pub spec fn is_evidence(docket: Docket, year: [Position?], id: Int) -> Bool {
  has_case(docket, id)
    and docket.candidates[id]
    and (docket.log.cases[id].follows is none or model.is_redrawn(docket, year, id))
}

// How many of the first `end` cases are related, and yet are evidence.
spec fn related_evidence(docket: Docket, year: [Position?], end: Int) -> Int {
  if end <= 0 { return 0 }
  counts = is_evidence(docket, year, end - 1) and docket.log.cases[end - 1].follows is not none
  related_evidence(docket, year, end - 1) + Int(counts)
}

pub spec fn is_in(docket: Docket, year: [Position?], id: Int, bucket: Int) -> Bool {
  if is_evidence(docket, year, id) {
    is_in_if_drawn(docket, id, bucket)
  } else {
    bucket == set_aside_bucket(docket)
  }
}

pub spec fn is_in_if_drawn(docket: Docket, id: Int, bucket: Int) -> Bool {
  group = bucket - group_bucket(docket, 0)
  if group < 0 { bucket_of(docket, id) == bucket } else { docket.groups.has(group, id) }
}

// The one bucket that a case is in if it's drawn, apart from its groups'.
pub spec fn bucket_of(docket: Docket, id: Int) -> Int {
  opaque

  claim 0 <= result <= set_aside_bucket(docket)

  is_candidate = has_case(docket, id) and docket.candidates[id]
  if is_candidate { type_of(docket, id) } else { set_aside_bucket(docket) }
}

// How many of the first `end` cases are in this bucket, and went to this judge.
pub spec fn count_of(docket: Docket, year: [Position?], end: Int, bucket: Int, judge: Int) -> Int {
  claim 0 <= result <= max(end, 0)

  if end <= 0 { return 0 }
  counts = judge_of(year, end - 1) == judge and is_in(docket, year, end - 1, bucket)
  count_of(docket, year, end - 1, bucket, judge) + Int(counts)
}

pub spec fn Tally.count(self, bucket: Int, judge: Int) -> Int {
  counts = @evidence.get(bucket) else @groups.get(bucket - @evidence.size - 1) else @set_aside
  if 0 <= judge < counts.size { counts[judge] } else { 0 }
}

pub spec fn Tally.has_shape(self, types: Int, groups: Int, judges: Int) -> Bool {
  @evidence.size == types
    and @set_aside.size == judges
    and @groups.size == groups
    and (every counts in @evidence { counts.size == judges })
    and every counts in @groups { counts.size == judges }
}

// The groups of the first `by` options have the whole year, and those of the next its first `end`
// cases.
spec fn are_group_counts(
  docket: Docket,
  year: [Position?],
  groups: [[u32]],
  end: Int,
  by: Int,
) -> Bool {
  groups.size == docket.groups.list.size and every group, counts in groups {
    own = docket.groups.list[group].by
    done = if own < by { docket.log.cases.size } else if own == by { end } else { 0 }
    counts.size == docket.rules.judges.size and every judge, count in counts {
      count == count_of(docket, year, done, group_bucket(docket, group), judge)
    }
  }
}

spec fn row_of(docket: Docket, year: [Position?], bucket: Int) -> [u32] {
  claim result.size == docket.rules.judges.size
  claim every judge in 0..result.size {
    result[judge] == count_of(docket, year, docket.log.cases.size, bucket, judge)
  }

  range_list(0, docket.rules.judges.size).map(judge => {
    u32(count_of(docket, year, docket.log.cases.size, bucket, judge))
  })
}

pub spec fn tally_of(docket: Docket, year: [Position?]) -> Tally {
  opaque
  spec (types, judges) = (docket.rules.case_types.size, docket.rules.judges.size)
  claim result.has_shape(types, docket.groups.list.size, judges)
  claim every bucket in 0..bucket_count(docket) {
    every judge in 0..judges {
      result.count(bucket, judge) == count_of(docket, year, docket.log.cases.size, bucket, judge)
    }
  }

  last = set_aside_bucket(docket)
  Tally {
    evidence: range_list(0, last).map(bucket => row_of(docket, year, bucket)),
    set_aside: row_of(docket, year, last),
    groups: range_list(last + 1, bucket_count(docket)).map(bucket => row_of(docket, year, bucket)),
  }
}

// What every version of the replay has to give.
pub spec fn replayed_tallies(docket: Docket, seed: u64, replays: Int) -> [Tally] {
  opaque

  claim result.size == max(replays, 0)
  claim every number in 0..result.size {
    result[number] == tally_of(docket, model.replayed(docket, seed, number))
  }

  range_list(0, replays).map(number => tally_of(docket, model.replayed(docket, seed, number)))
}

// Without `--redrawn`, who got the related cases changes no count of evidence, by type or by group,
// except through who got the others.
pub proof fn related_cases_are_no_evidence(
  docket: Docket,
  a: [Position?],
  b: [Position?],
  end: Int,
  bucket: Int,
  judge: Int,
) {
  require not docket.counts_redrawn
  require end <= docket.log.cases.size, bucket != set_aside_bucket(docket)
  require every id, case in docket.log.cases {
    case.follows is not none or judge_of(a, id) == judge_of(b, id)
  }

  claim count_of(docket, a, end, bucket, judge) == count_of(docket, b, end, bucket, judge)

  if end > 0 {
    related_cases_are_no_evidence(docket, a, b, end - 1, bucket, judge)
  }
}

// A case that has to follow in a year adds to none of that year's evidence, by type or by group.
pub proof fn bound_cases_are_no_evidence(
  docket: Docket,
  year: [Position?],
  id: Int,
  bucket: Int,
  judge: Int,
) {
  require docket.is_open_to(id, earlier_judge(docket, year, id))
  require bucket != set_aside_bucket(docket)
  claim count_of(docket, year, id + 1, bucket, judge) == count_of(docket, year, id, bucket, judge)
}

// With `--redrawn`, a related case is evidence in just the runs that redraw it, unless the log gave
// it to nobody or misassigned it, it's late in its family, or it has a recusal and isn't a head.
pub proof fn redrawn_cases_are_evidence(docket: Docket, seed: u64, number: Int, id: Int) {
  require docket.counts_redrawn, has_case(docket, id), docket.log.cases[id].follows is not none

  spec (case, logged) = (docket.log.cases[id], model.logged(docket))
  spec replayed = model.replayed(docket, seed, number)
  spec counts = case.judge is not none
    and not is_misassigned(docket.rules, docket.log, id)
    and is_early_in_family(docket.rules, docket.log, id)
    and if case.follows is some(:in_log(_)) {
      docket.anchored[id] or docket.log.recused_from(case).size == 0
    }

  claim is_evidence(docket, logged, id) == (counts and model.is_redrawn(docket, logged, id))
  claim is_evidence(docket, replayed, id) == (counts and model.is_redrawn(docket, replayed, id))

  if case.follows is some(:in_log(earlier)) {
    model.case_goes_to_eligible_judge(docket, seed, number, earlier)
  }
}

// A judge may be recused just because they had the earlier case, and the log can't say. So no
// replay is bound where the court wasn't for that reason, and a case with a recusal is evidence in
// every run or in none.
pub proof fn recusals_treat_all_runs_alike(docket: Docket, seed: u64, number: Int, id: Int) {
  require has_case(docket, id)

  spec recused = docket.log.recused_from(docket.log.cases[id])
  spec (logged, replayed) = (model.logged(docket), model.replayed(docket, seed, number))
  claim if any judge in recused { judge == earlier_judge(docket, logged, id) } {
    model.is_redrawn(docket, replayed, id)
  }

  claim recused.size == 0 or is_evidence(docket, replayed, id) == is_evidence(docket, logged, id)
}

// A head is evidence in every run or in none. So it's only in families that runs count different
// cases.
pub proof fn heads_are_alike(docket: Docket, a: [Position?], b: [Position?], id: Int) {
  require head_of(docket.rules, docket.log, id) == id
  claim is_evidence(docket, a, id) == is_evidence(docket, b, id)
}

// A candidate's earlier case has a judge in every replay, so the lanes needn't look.
pub proof fn drawn_candidates_are_evidence(docket: Docket, seed: u64, number: Int, id: Int) {
  require has_case(docket, id)

  spec year = model.replayed(docket, seed, number)
  claim is_evidence(docket, year, id)
    == (docket.candidates[id] and not docket.is_open_to(id, earlier_judge(docket, year, id)))

  if docket.log.cases[id].follows is some(:in_log(earlier)) {
    model.case_goes_to_eligible_judge(docket, seed, number, earlier)
  }
}

// Grouping only counts. In the log and in every replay, the other counts are the same without it.
pub proof fn groups_change_no_count(
  a: Docket,
  b: Docket,
  seed: u64,
  number: Int,
  bucket: Int,
  judge: Int,
) {
  require a.has_same_court(b), a.counts_redrawn == b.counts_redrawn
  require bucket <= set_aside_bucket(a)

  spec end = a.log.cases.size
  claim count_of(a, model.logged(a), end, bucket, judge)
    == count_of(b, model.logged(b), end, bucket, judge)
  claim count_of(a, model.replayed(a, seed, number), end, bucket, judge)
    == count_of(b, model.replayed(b, seed, number), end, bucket, judge)

  same_count(a, b, model.logged(a), end, bucket, judge)
  same_count(a, b, model.replayed(a, seed, number), end, bucket, judge)
}

proof fn same_count(a: Docket, b: Docket, year: [Position?], end: Int, bucket: Int, judge: Int) {
  require a.has_same_court(b), a.counts_redrawn == b.counts_redrawn
  require bucket <= set_aside_bucket(a)
  claim count_of(a, year, end, bucket, judge) == count_of(b, year, end, bucket, judge)

  if end > 0 { same_count(a, b, year, end - 1, bucket, judge) }
}

pub proof fn same_counts(a: Tally, b: Tally, types: Int, groups: Int, judges: Int) {
  require a.has_shape(types, groups, judges), b.has_shape(types, groups, judges)
  require every bucket in 0..types + 1 + groups {
    every judge in 0..judges { a.count(bucket, judge) == b.count(bucket, judge) }
  }

  claim a == b
}
