// All that an audit finds.
import ./counts { Counts }
import ./review { Review }
import ./rules { JudgeId, Rules, TypeId }
import ./statistics { Comparison, Level, Sample }
import ./tally { Tally }

// A judge's share of one type of case, or of all types if it's none.
pub data Subject { case_type: TypeId?, judge: JudgeId }

// `total` is the number of cases that it's a share of.
pub data Share { subject: Subject, total: Int, comparison: Comparison, is_unusual: Bool }

pub data Audit { review: Review, shares: List<Share> }

pub fn Audit.of(take review: Review, replays: Counts, level: Level) -> Audit {
  require replays.size > 0

  actual = review.actual
  subjects = all_subjects(review.rules).filter(subject => total_in(actual, subject) > 0)
  comparisons = statistics.compare(
    subjects.size,
    replays.size + 1,
    i => sample_of(subjects[i], actual, replays),
  ).comparisons
  shares = List.filled_by(subjects.size, i => Share {
    subject: subjects[i],
    total: total_in(actual, subjects[i]),
    comparison: comparisons[i],
    is_unusual: comparisons[i].adjusted.is_within(level),
  })

  Audit { review, shares }
}

pub fn Audit.has_findings(self) -> Bool {
  not @review.breaches.is_empty() or @shares.any(share => share.is_unusual)
}

// They're grouped by type. Workload rules even out the totals, so a skew may show only within a
// type.
fn all_subjects(rules: Rules) -> List<Subject> {
  var subjects = List<Subject>()
  if rules.case_types.size > 1 {
    for judge in 0..rules.judges.size { subjects.push(Subject { case_type: none, judge }) }
  }

  for case_type in 0..rules.case_types.size {
    for id, judge in rules.judges {
      if judge.hears.has(case_type) { subjects.push(Subject { case_type, judge: id }) }
    }
  }

  subjects
}

fn sample_of(subject: Subject, actual: Tally, replays: Counts) -> Sample {
  var counts = List.filled(replays.size + 1, u32(0))
  counts[0] = count_in(actual, subject)
  for id in 0..actual.evidence.size {
    if (subject.case_type else id) == id {
      replays.add_evidence(id, subject.judge, edit counts[1..])
    }
  }

  counts
}

fn count_in(tally: Tally, subject: Subject) -> u32 {
  if subject.case_type is some(id) { return tally.evidence[id][subject.judge] }
  u32(tally.evidence.sum(counts => counts[subject.judge]))
}

fn total_in(tally: Tally, subject: Subject) -> Int {
  if subject.case_type is some(id) { return tally.evidence[id].sum() }
  tally.evidence.sum(counts => counts.sum())
}
