// The report that an auditor reads.
import printf
import unicode
import ./audit { Audit, Scope, Share, Verdict }
import ./breaches { Fault }
import ./chance { Chance, Level }
import ./review { ListedCase, Review }
import ./rules { JudgeId, Rules }
import ./statistics

// How the audit was run.
pub data Method { replays: Int, seed: u64, level: Level, by: List<Text>, counts_redrawn: Bool }

pub fn text(audit: Audit, method: Method) -> Text {
  review = audit.review
  var sections: List<Text> = [summary(review, method)]
  if not method.by.is_empty() { sections.push(group_table(review, method)) }
  sections.push(unusual_shares(audit, method.level))
  if audit.has_undecided_shares() { sections.push(undecided_shares(audit, method.level)) }

  sections.push(breach_list(review))
  sections.push(cases_with_no_judge(review))
  if review.related_count > 0 or review.trusted.any(counts => counts.recused > 0) {
    sections.push(taken_on_trust(review))
  }

  for _, shares in audit.shares.group_by(share => share.subject.scope) {
    sections.push(share_table(review, shares))
  }

  sections.join("\n")
}

fn summary(review: Review, method: Method) -> Text {
  evidence = evidence_count(review)
  redrawn = review.redrawn_count
  related = review.related_count - redrawn
  var counts: List<(Int, Str)> = [
    (evidence - redrawn, "drawn by lot, and used as evidence"),
    (related, "related to an earlier case, and set aside"),
    (review.case_count - evidence - related, "given to no eligible judge, and set aside"),
  ]

  if method.counts_redrawn {
    counts.insert(1, (redrawn, "related, but redrawn, and used as evidence"))
  }

  section(
    "Cases: {review.case_count}. Replays: {method.replays}, with seed {method.seed}.",
    counts.map(((count, label)) => ["{count}", "{label}"]),
    [:right],
  )
}

fn evidence_count(review: Review) -> Int { review.actual.evidence.sum(counts => counts.sum()) }

fn group_table(review: Review, method: Method) -> Text {
  var rows: List<List<Text>> = [["by", "groups", "cases", "left out"]]
  for by, names in method.by {
    var groups = 0, cases = 0
    for id, group in review.groups {
      if group.by != by or not review.shows_group(id) { continue }
      groups += 1
      cases += review.actual.groups[id].sum()
    }

    rows.push([names, "{groups}", "{cases}", "{evidence_count(review) - cases}"])
  }

  section("Groups of {review.min_cases} or more drawn cases", rows, [:left, :right, :right, :right])
}

fn unusual_shares(audit: Audit, level: Level) -> Text {
  rows = share_rows(audit, :unusual)
  level_text = level.text().without_trailing_zeros()
  section("Unusual shares: {rows.size} of {audit.shares.size}, at level {level_text}", rows)
}

fn undecided_shares(audit: Audit, level: Level) -> Text {
  rows = share_rows(audit, :undecided)
  enough = statistics.enough_replays(audit.compared, level)
  section("Undecided shares, beyond every replay: {rows.size}. Use --replays {enough}", rows)
}

fn share_rows(audit: Audit, verdict: Verdict) -> List<List<Text>> {
  audit.shares.filter(share => share.verdict == verdict).map(share => {
    found = share.comparison
    direction = if F64(found.actual) > found.expected { "more" } else { "fewer" }
    [
      audit.review.rules.judges[share.subject.judge].code,
      scope_name(audit.review, share.subject.scope),
      "{found.actual}, {direction} than the {found.expected.to_fixed(1)} expected",
      "adjusted p = {p_value(found.adjusted)}",
    ]
  })
}

fn breach_list(review: Review) -> Text {
  rules = review.rules
  rows = review.breaches.map(
    ((case, fault)) => case_row(rules, case, describe(rules, case.judge, fault))
  )
  section("Rule breaches: {rows.size}", rows)
}

fn describe(rules: Rules, judge: JudgeId?, fault: Fault) -> Text {
  reason: Text = match fault {
    :unassigned => "though a judge was eligible"
    :ineligible(:recused) => "who was recused"
    :ineligible(:on_leave) => "who was on leave"
    :ineligible(:other_type) => "who doesn't hear this type"
    :did_not_follow(bound) => "but had to follow its earlier case to {rules.judges[bound].code}"
    :too_far_ahead(lead) =>
      "whose lead of {lead / 100}.{(lead % 100).zero_pad(2)} was over the limit"
  }

  "{outcome(rules, judge)}, {reason}"
}

fn cases_with_no_judge(review: Review) -> Text {
  rules = review.rules
  rows = review.with_no_judge.map(case => case_row(rules, case, outcome(rules, case.judge)))
  section("Cases with no eligible judge: {rows.size}", rows)
}

fn outcome(rules: Rules, judge: JudgeId?) -> Text {
  if judge is some(id) { "went to {rules.judges[id].code}" } else { "went to nobody" }
}

fn case_row(rules: Rules, case: ListedCase, remark: Str) -> List<Text> {
  [case.number, "{case.date}", rules.case_types[case.case_type].name, remark]
}

fn taken_on_trust(review: Review) -> Text {
  var rows: List<List<Text>> = [["judge", "related", "with a recusal", "recused"]]
  for judge, counts in review.trusted {
    code = review.rules.judges[judge].code
    rows.push([code, "{counts.related}", "{counts.with_recusal}", "{counts.recused}"])
  }

  section("Related cases and recusals, taken on trust", rows, [:left, :right, :right, :right])
}

// The shares are all of one scope.
fn share_table(review: Review, shares: [Share]) -> Text {
  var rows: List<List<Text>> = [
    ["judge", "actual", "share", "expected", "share", "95% range", "p alone", "p adjusted"],
  ]

  for share in shares {
    found = share.comparison
    rows.push([
      review.rules.judges[share.subject.judge].code,
      "{found.actual}",
      percentage(F64(found.actual), share.total),
      found.expected.to_fixed(1),
      percentage(found.expected, share.total),
      "{found.low}-{found.high}",
      p_value(found.alone),
      p_value(found.adjusted),
      if share.verdict is :usual { "" } else { share.verdict.name },
    ])
  }

  name = printf.replace_control_chars(scope_name(review, shares[0].subject.scope))
  section("Shares of {name}: {shares[0].total} drawn", rows, [
    :left,
    :right,
    :right,
    :right,
    :right,
    :right,
    :right,
    :right,
  ])
}

fn scope_name(review: Review, scope: Scope) -> Text {
  match scope {
    :all_types => "all types"
    :of_type(id) => review.rules.case_types[id].name
    :group(id) => review.groups[id].label
  }
}

fn percentage(count: F64, total: Int) -> Text { "{(100.0 * count / F64(total)).to_fixed(1)}%" }

// It's rounded up, so it's never zero, and it looks within the level only if it is.
fn p_value(chance: Chance) -> Text {
  units = ten_thousandths(chance)
  "{units / 10_000}.{(units % 10_000).zero_pad(4)}"
}

fn ten_thousandths(chance: Chance) -> Int {
  require chance.runs > 0
  claim (result > 0) == (chance.as_odd > 0)
  claim every level: Level {
    (result <= level.units) == (chance.as_odd * 10_000 <= level.units * chance.runs)
  }

  (chance.as_odd * 10_000).ceil_div(chance.runs)
}

fn section(title: Str, rows: [List<Text>], alignments: [unicode.Align] = []) -> Text {
  var out = "{title}\n"
  for line in unicode.format_table(rows, alignments).lines() { out.add("  {line.trim_end()}\n") }
  out
}
