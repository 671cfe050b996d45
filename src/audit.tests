import ./courts { any_court, busy_court, court, on_leave }
import ./docket { Docket }
import ./lanes
import ./plain
import ./rules { Points }
import ./script { Script }

fn audit_of(judges: [Text], rows: [Text], by: [Text] = []) -> Audit {
  audited(court(judges, rows, by: by))
}

fn audited(docket: Docket, level: Level = 0.05) -> Audit {
  Audit.of(Review.of(docket), plain.packed_tallies(docket, 1, 99), level)
}

fn unusual(audit: Audit) -> List<(Scope, JudgeId)> {
  audit.shares.filter(it => it.verdict is :unusual).map(it => (it.subject.scope, it.subject.judge))
}

test "a skew within types is found, though the totals are even" {
  rows = List<Text>.filled_by(40, n => if n % 2 == 0 { "{n},1,writ,A" } else { "{n},1,appeal,B" })
  audit = audit_of([`"A"`, `"B"`], rows)
  expect unusual(audit) == [(:of_type(0), 0), (:of_type(0), 1), (:of_type(1), 0), (:of_type(1), 1)]
  expect audit.has_findings() and audit.review.breaches.is_empty()
}

test "so is one within a group, though the types' totals are even" {
  rows =
    List<Text>.filled_by(40, n => if n % 2 == 0 { "{n},1,writ,A,,,,Acme" } else { "{n},1,writ,B" })
  expect not audit_of([`"A"`, `"B"`], rows).has_findings()
  expect unusual(audit_of([`"A"`, `"B"`], rows, ["party"])) == [(:group(0), 0), (:group(0), 1)]
}

test "groups leave the other shares as they were, but for a larger adjustment" (seed: u64) {
  grouped = any_court(seed)
  ungrouped = Docket.new(grouped.rules, grouped.log)
  named = unusual(audited(ungrouped))
  expect unusual(audited(grouped)).all(share => share.0 is :group(_) or named.has(share))

  // No share is within this level, so none has its adjusted p replaced as a common count's.
  (before, after) = (audited(ungrouped, 0.001), audited(grouped, 0.001))
  expect after.review.breaches == before.review.breaches
  expect after.shares.size == before.shares.size + grouped.groups.share_count()
  for i, share in before.shares {
    found = after.shares[i].comparison
    expect Comparison { ..found, adjusted: share.comparison.adjusted } == share.comparison
    expect found.adjusted.as_odd >= share.comparison.adjusted.as_odd
  }
}

// A's cases are redrawn, as A is away when their followers come. Each party has one case, and five
// appeals that follow it.
fn families(firsts: [Text]) -> Docket {
  var rows = List<Text>.filled_by(firsts.size, n => "{n},1,writ,{firsts[n]},,,,P{n}")
  for n, first in firsts {
    for i in 0..5 {
      rows.push("{n}-{i},10,appeal,{if first == "A" { "B" } else { first }},{n},,,P{n}")
    }
  }

  court([on_leave("A"), `"B"`, `"C"`], rows, by: ["party"], min_cases: 6, redrawn: true)
}

test "what's compared doesn't depend on which cases the log redrew, though what's shown does" {
  (first, second) = (each("A", "B", "C"), each("A", "B", "C"))
  audit = audited(families([first, second]))
  expect audit.compared == 15
  for (scope, is_expected) in [
    (Scope.all_types, true),
    (Scope.of_type(0), true),
    (Scope.of_type(1), first == "A" or second == "A"),
    (Scope.group(0), first == "A"),
    (Scope.group(1), second == "A"),
  ] {
    expect audit.shares.count(share => share.subject.scope == scope) == 3 * Int(is_expected)
  }

  expect default_replays(audit.review, 0.001) == 30_000
}

test "no share is hidden unless redrawn cases count" (seed: u64) {
  audit = audited(any_court(seed))
  expect audit.compared == audit.shares.size
}

test "a flood of related cases isn't unusual" {
  rows = List<Text>.filled_by(40, n => if n == 0 { "0,1,writ,A" } else { "{n},1,writ,A,0" })
  audit = audit_of([`"A"`, `"B"`], rows)
  expect not audit.has_findings() and audit.review.actual.set_aside == [39, 0]
  expect audit.shares.all(share => share.total == 1)
}

test "nor is getting every case while the other judge is recused" {
  expect not audit_of([`"A"`, `"B"`], List.filled_by(40, n => "{n},1,writ,A,,,B")).has_findings()
}

test "a case that went to an ineligible judge is a breach, and no part of a share" {
  audit = audit_of([`"A"`, `"B", "hears": ["appeal"]`], ["1,1,writ,A", "2,1,writ,B"])
  expect audit.has_findings() and audit.review.breaches.size == 1 and unusual(audit).is_empty()
  expect audit.shares.map(it => (it.subject.scope, it.subject.judge, it.comparison.expected))
    == [(:all_types, 0, 1.0), (:all_types, 1, 0.0), (:of_type(0), 0, 1.0)]
}

test "the default number of replays goes by the shares that are compared, within its limits" {
  // Only writs are evidence, so each judge has a share of those and one of all types.
  (judges, level, replays) = each(
    (125, Level.units(500), 10_000),
    (126, Level.units(500), 10_080),
    (2, Level.units(7), 11_429),
    (5, Level.units(1), 200_000),
    (6, Level.units(1), 200_000),
  )

  codes = List<Text>.filled_by(judges, n => `"J` + "{n}" + `"`)
  review = Review.of(court(codes, ["1,1,writ,J0", "2,1,appeal,J0,1"]))
  expect default_replays(review, level) == replays
}

// The proofs are about runs that finish, so this looks for an overflow anywhere on the way.
test "a long log is audited with every number in the rules at either limit" {
  weight: Points = each(0, 1_000_000)
  limits = each(
    "",
    `, "workload": {"slow_after": 0, "stop_after": 0}`,
    `, "workload": {"slow_after": 0, "stop_after": 1000000}`,
    `, "workload": {"slow_after": 1000000, "stop_after": 1000000}`,
  )
  first = `"A", "opening_balances": {"main": 1000000}, "share": ` + each("1", "100")
  docket = busy_court(court([first, on_leave("B")], [], limits), weight, 100_000)

  tallies = plain.tallies(docket, 1, 1)
  if Script.of(docket) is some(script) { expect lanes.replay(script, 1, 1).tallies() == tallies }
  audit = Audit.of(Review.of(docket), plain.packed_tallies(docket, 1, 1), 0.5)
  expect audit.shares.all(share => share.total == 100_001)

  // A is alone until the last case, and B's credit then leaves A ahead by its opening balance.
  expect audit.review.breaches.size == Int(limits.contains(`"stop_after": 0`))
}
