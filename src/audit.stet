// All that an audit finds.
import ./chance { Level }
import ./counts { Counts }
import ./groups { Group, GroupId }
import ./profile { Sample, is_among_replays }
import ./review { Review }
import ./rules { JudgeId, Rules, TypeId }
import ./statistics { Compared, Comparison }
import ./tally { Tally, bucket_number }

// A judge's share of some of the evidence.
pub data Subject { scope: Scope, judge: JudgeId }
pub type Scope = all_types | of_type(TypeId) | group(GroupId)

// A share is *undecided* if it isn't unusual, though its count is beyond every replay's. They can't
// say how odd such a count is, so it mustn't be cleared.
pub type Verdict = usual | undecided | unusual

// `total` is the number of cases that it's a share of.
pub data Share { subject: Subject, total: Int, comparison: Comparison, verdict: Verdict }

// `shares` are those that are shown, and `compared` counts the hidden ones too. `samples` has the
// counts of both, in that order, for proofs.
pub data Audit {
  review: Review,
  shares: List<Share>,
  compared: Size,
  samples: ProofOnly<List<Sample>>,
}

pub fn Audit.of(take review: Review, replays: Counts, level: Level) -> Audit {
  require replays.size > 0
  claim result.review == old review and result.samples.size == result.compared >= result.shares.size

  // Each share's p-values come from its own counts of evidence, in the log and in every replay.
  claim every i, share in result.shares {
    is_sample_of(result.samples[i], share.subject, (old review).actual, replays.packed)
      and statistics.has_p_values(share.comparison, result.samples, i, replays.size + 1, level)
  }

  // A share is shown just if the log has enough evidence for it.
  claim every subject: Subject {
    result.shares.any(share => share.subject == subject)
      == (is_compared(old review, subject) and has_evidence(old review, subject))
  }

  // The adjustment allows for every share that could have been, whatever the log's luck.
  claim every subject: Subject {
    if is_compared(old review, subject) and could_have_evidence(old review, subject) {
      any sample in result.samples {
        is_sample_of(sample, subject, (old review).actual, replays.packed)
      }
    }
  }

  // It's the adjusted one that has to be within the level.
  claim every share in result.shares {
    adjusted = share.comparison.adjusted
    (share.verdict is :unusual) == (adjusted.as_odd * 10_000 <= level.units * adjusted.runs)
  }

  // A share is only cleared if the replays reached its count, and only undecided if they didn't.
  claim every i, share in result.shares {
    share.verdict is :unusual or (share.verdict is :usual) == is_among_replays(result.samples[i])
  }

  actual = review.actual
  shown = shown_subjects(review)
  subjects = shown + hidden_subjects(review)
  Compared { comparisons, samples } = statistics.compare(
    subjects.size,
    replays.size + 1,
    level,
    i => sample_of(subjects[i], actual, replays),
  )
  shares = List.filled_by(shown.size, i => Share {
    subject: subjects[i],
    total: total_in(actual, subjects[i]),
    comparison: comparisons[i],
    verdict: verdict_on(comparisons[i], level),
  })

  Audit { review, shares, compared: subjects.size, samples }
}

fn verdict_on(comparison: Comparison, level: Level) -> Verdict {
  if comparison.adjusted.is_within(level) { return :unusual }
  if comparison.is_beyond_replays { :undecided } else { :usual }
}

pub fn Audit.has_findings(self) -> Bool {
  claim result == (@review.breaches.size > 0 or any share in @shares { share.verdict is :unusual })

  not @review.breaches.is_empty() or @shares.any(share => share.verdict is :unusual)
}

pub fn Audit.has_undecided_shares(self) -> Bool {
  claim result == any share in @shares { share.verdict is :undecided }

  @shares.any(share => share.verdict is :undecided)
}

// The number that the report would ask for, within limits. Below the upper one, it leaves no share
// undecided.
pub fn default_replays(review: Review, level: Level) -> Size {
  compared = shown_subjects(review).size + hidden_subjects(review).size
  statistics.enough_replays(compared, level).clamp(10_000, 200_000)
}

fn shown_subjects(review: Review) -> List<Subject> {
  all_subjects(review).filter(subject => is_shown(review, subject))
}

// These would have been shown if the log had redrawn more of their cases. They're compared all the
// same, since those that are shown were picked by the log's luck, which makes them odd.
fn hidden_subjects(review: Review) -> List<Subject> {
  all_subjects(review)
    .filter(subject => not is_shown(review, subject) and has_candidates(review, subject))
}

fn all_subjects(review: Review) -> List<Subject> {
  type_subjects(review.rules) + group_subjects(review.groups)
}

fn is_shown(review: Review, subject: Subject) -> Bool {
  claim result == has_evidence(review, subject)

  if subject.scope is :group(id) { return review.shows_group(id) }
  total_in(review.actual, subject) > 0
}

fn has_candidates(review: Review, subject: Subject) -> Bool {
  claim result == could_have_evidence(review, subject)

  match subject.scope {
    :all_types => review.has_candidates.has(true)
    :of_type(id) => review.has_candidates[id]
    :group(_) => true
  }
}

// They're in the order of the types. Workload rules even out the totals, so a skew may show only
// within a type.
fn type_subjects(rules: Rules) -> List<Subject> {
  claim every subject: Subject { result.has(subject) == is_type_share(rules, subject) }

  var subjects = List<Subject>()
  if rules.case_types.size > 1 {
    for judge in 0..rules.judges.size { subjects.push(Subject { scope: :all_types, judge }) }
  }

  for case_type in 0..rules.case_types.size {
    invariant every subject: Subject {
      if is_type_share(rules, subject) and type_in(subject) < case_type { subjects.has(subject) }
    }

    for id, judge in rules.judges {
      invariant every subject: Subject {
        is_done =
          type_in(subject) < case_type or (type_in(subject) == case_type and subject.judge < id)
        if is_type_share(rules, subject) and is_done { subjects.has(subject) }
      }

      if judge.hears.has(case_type) {
        subjects.push(Subject { scope: :of_type(case_type), judge: id })
      }
    }
  }

  subjects
}

fn group_subjects(groups: [Group]) -> List<Subject> {
  claim every subject: Subject { result.has(subject) == is_group_share(groups, subject) }

  var subjects = List<Subject>()
  for id, group in groups {
    for judge in group.judges { subjects.push(Subject { scope: :group(id), judge }) }
  }

  subjects
}

fn sample_of(subject: Subject, actual: Tally, replays: Counts) -> Sample {
  claim is_sample_of(result, subject, actual, replays.packed)

  var counts = List.filled(replays.size + 1, u32(0))
  counts[0] = count_in(actual, subject)
  judge = subject.judge
  match subject.scope {
    :all_types => for id in 0..actual.evidence.size {
      replays.add_bucket(:evidence(id), judge, edit counts[1..])
    }
    :of_type(id) => replays.add_bucket(:evidence(id), judge, edit counts[1..])
    :group(id) => replays.add_bucket(:group(id), judge, edit counts[1..])
  }

  counts
}

fn count_in(tally: Tally, subject: Subject) -> u32 {
  claim result == evidence_of(tally, subject, tally.evidence.size)

  match subject.scope {
    :all_types => u32(tally.evidence.sum(counts => counts[subject.judge]))
    :of_type(id) => tally.evidence[id][subject.judge]
    :group(id) => tally.groups[id][subject.judge]
  }
}

fn total_in(tally: Tally, subject: Subject) -> Int {
  match subject.scope {
    :all_types => tally.evidence.sum(counts => counts.sum())
    :of_type(id) => tally.evidence[id].sum()
    :group(id) => tally.groups[id].sum()
  }
}

// The actual count comes first, and then each replay's.
spec fn is_sample_of(sample: [u32], subject: Subject, actual: Tally, replays: [Tally]) -> Bool {
  types = actual.evidence.size
  sample.size == replays.size + 1
    and sample[0] == evidence_of(actual, subject, types)
    and every replay, tally in replays { sample[replay + 1] == evidence_of(tally, subject, types) }
}

// The subject's count, in a court with so many types. The cases that are set aside are in the
// bucket after those, which is no subject's.
spec fn evidence_of(tally: Tally, subject: Subject, types: Int) -> Int {
  match subject.scope {
    :all_types => of_first_types(tally, subject.judge, types)
    :of_type(id) => if id < types { tally.count(id, subject.judge) } else { 0 }
    :group(id) => tally.count(bucket_number(tally.evidence.size, :group(id)), subject.judge)
  }
}

spec fn of_first_types(tally: Tally, judge: Int, types: Int) -> Int {
  if types <= 0 { return 0 }
  of_first_types(tally, judge, types - 1) + tally.count(types - 1, judge)
}

spec fn is_compared(review: Review, subject: Subject) -> Bool {
  is_type_share(review.rules, subject) or is_group_share(review.groups, subject)
}

// A judge has a share of each type that they hear, and of all types if there are several.
spec fn is_type_share(rules: Rules, subject: Subject) -> Bool {
  judge = rules.judges.get(subject.judge) else return false
  match subject.scope {
    :all_types => rules.case_types.size > 1
    :of_type(id) => id < rules.case_types.size and judge.hears.has(id)
    :group(_) => false
  }
}

spec fn is_group_share(groups: [Group], subject: Subject) -> Bool {
  subject.scope is :group(id) and id < groups.size and groups[id].judges.has(subject.judge)
}

spec fn type_in(subject: Subject) -> Int {
  if subject.scope is :of_type(id) { id } else { -1 }
}

// Some judge drew a case in the subject's scope, or `--min-cases` were drawn in its group.
spec fn has_evidence(review: Review, subject: Subject) -> Bool {
  tally = review.actual
  match subject.scope {
    :all_types => any counts in tally.evidence { counts.sum() > 0 }
    :of_type(id) => id < tally.evidence.size and tally.evidence[id].sum() > 0
    :group(id) => id < tally.groups.size and tally.groups[id].sum() >= review.min_cases
  }
}

// A group is only formed if it has enough candidates.
spec fn could_have_evidence(review: Review, subject: Subject) -> Bool {
  match subject.scope {
    :all_types => any flag in review.has_candidates { flag }
    :of_type(id) => id < review.has_candidates.size and review.has_candidates[id]
    :group(_) => true
  }
}
