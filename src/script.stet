// A docket, boiled down to what the vector versions work on. Every batch of replays reads it from
// start to end, so it's kept small.
part proofs/limits, proofs/script

import ./case_log { CaseId, Position }
import ./counts { Layout }
import ./docket { Docket }
import ./eligibility { is_eligible }
import ./form { day_in }
import ./lottery { Curve, charge }
import ./model { paid_by, pool_of }
import ./rules { JudgeId, PoolId, Rules }
import ./tally { group_bucket }

// A *step* is one case, and has an item in `filing_ids` and in `roles`.
//
// A *slot* holds the judge of a case, from that case until the last that follows it. The first
// slots hold each judge in turn and then nobody, for a case that's anchored or follows one from
// before the log. `slot_uses` lists the slots as the steps need them: one to read if the case is
// related, and then one to write if it's followed.
//
// A misassigned step adds nothing to the balance of the judge that a lane gives it to. It adds to
// that of its judge in `bearers`, if the log gave it to anyone.
pub data Script {
  days: List<Day>,
  filing_ids: List<Position>,
  roles: List<Role>,
  bearers: Map<CaseId, Position>,
  group_ids: List<List<Position?>>,  // by `--by` and then by step
  slot_uses: List<u32>,
  slot_count: Size,
  filings: List<Filing>,
  panels: List<List<JudgeId>>,
  kinds: List<Kind>,
  shares: List<u32>,
  opening_balances: List<List<u32>>,  // by pool and then by judge
  cutoff: u32,
  plateau: u32,
  layout: Layout,
  bucket_sizes: List<BucketSize>,  // by the layout's buckets
  docket: ProofOnly<Docket>,
  slots_by_step: ProofOnly<List<StepSlots>> = proof_only([]),
}

// `most` of a bucket's cases could get a judge, and `unsure` of those are in it in some replays
// only.
pub data BucketSize { most: Int = 0, unsure: Int = 0 }

// Where a step's items start in `slot_uses`, and the slots that it reads and writes, if it does.
pub data StepSlots { first_use: Int, read: Int, written: Int }

// The credits are paid before its steps.
pub data Day { first_step: Size, end_step: Size, credits: List<Credit>, present: List<JudgeId> }
pub data Credit { pool: PoolId, judge: JudgeId, amount: u32 }

pub data Role { is_related: Bool, is_candidate: Bool, is_followed: Bool, is_misassigned: Bool }

// `related_kind` is the kind of its related cases. That of the others is their type's.
pub data Filing { panel: u32, case_type: u32, related_kind: u32 }

// What a case adds to each judge's balance, and in which pool. There's one for each type of case,
// at that type's position. If related cases add no workload, there's one more for each pool.
pub data Kind { pool: PoolId, charges: List<u32> }

// Returns none if some replay could have a number that's too large for 32 bits.
pub fn Script.of(docket: Docket) -> Script? {
  claim (result is not none) == is_small_enough(docket)
  claim if result is some(script) { identical(script.docket, docket) and script.is_faithful() }

  if not fits_in_lanes(docket) { return none }
  rules = docket.rules
  curve = curve_of(rules)
  layout = Layout.of(docket)
  var script = Script {
    days: days_of(docket),
    filing_ids: docket.log.cases.map(case => case.filing),
    roles: [],
    bearers: Map(),
    group_ids: docket.groups.ids,
    slot_uses: [],
    slot_count: rules.judges.size + 1,
    filings: List.filled_by(docket.log.filings.size, id => filing_of(docket, id)),
    panels: docket.panels.list,
    kinds: kinds_of(rules),
    shares: rules.judges.map(judge => u32(judge.share)),
    opening_balances: List.filled_by(rules.pools.size, pool => {
      rules.judges.map(judge => tracked(rules, judge.opening_balances[pool].units))
    }),
    cutoff: u32(curve.cutoff),
    plateau: u32(curve.plateau),
    bucket_sizes: bucket_sizes(docket, layout),
    layout,
    docket: proof_only(docket),
  }

  script.add_roles(docket)
  script.add_slots(docket)
  script
}

pub inline fn Filing.kind_for(self, role: Role) -> Size {
  if role.is_related { @related_kind } else { @case_type }
}

// Whether it's evidence in the lanes that draw it, and set aside in those where it follows.
pub inline fn Role.is_unsure(self) -> Bool { @is_related and @is_candidate }

// Returns which of the layout's buckets a step is counted in if it's drawn, apart from its groups'.
pub inline fn Script.bucket_of(self, filing: Filing, role: Role) -> Size {
  @layout.bucket_for(if role.is_candidate { :evidence(filing.case_type) } else { :set_aside })
}

fn Script.add_roles(edit self, docket: Docket) {
  proved require @roles.is_empty(), @bearers.is_empty()
  claim are_roles_of(docket, @roles) and are_bearers_of(docket, @bearers, docket.log.cases.size)

  @roles.reserve(docket.size())
  for id, case in docket.log.cases {
    invariant @roles.size == id and every i in 0..id { is_role_of(docket, i, @roles[i]) }

    role = Role {
      is_related: case.follows is not none,
      is_candidate: docket.candidates[id],
      is_followed: false,
      is_misassigned: docket.misassigned[id],
    }

    @roles.push(role)
    if role.is_misassigned and case.judge is some(judge) { @bearers[id] = judge }
  }
}

fn bucket_sizes(docket: Docket, layout: Layout) -> List<BucketSize> {
  proved require layout.is_for(docket)
  claim result.size == layout.buckets.size and are_sizes_of(docket, result, docket.log.cases.size)

  var sizes = List.filled(layout.buckets.size, BucketSize {})
  for id in 0..docket.size() { add_to_sizes(docket, layout, id, edit sizes) }

  sizes
}

// Adds a case to each bucket that it could be in.
inline fn add_to_sizes(docket: Docket, layout: Layout, id: CaseId, edit sizes: [BucketSize]) {
  proved require layout.is_for(docket), id < docket.log.cases.size
  proved require sizes.size == layout.buckets.size, are_sizes_of(docket, sizes, id)
  claim are_sizes_of(docket, sizes, id + 1)

  entry = docket.entry(id)
  if entry.eligible.is_empty() { return }
  set_aside = layout.bucket_for(:set_aside)
  if not docket.candidates[id] { return sizes[set_aside].add(is_unsure: false) }

  is_unsure = entry.case.follows is not none
  if is_unsure { sizes[set_aside].add(is_unsure) }
  sizes[layout.bucket_for(:evidence(entry.filing.case_type))].add(is_unsure)
  for by, ids in docket.groups.ids {
    invariant are_sizes_within(docket, sizes, id, by)

    if ids[id] is some(group) { sizes[layout.bucket_for(:group(group))].add(is_unsure) }
  }
}

inline fn BucketSize.add(edit self, is_unsure: Bool) {
  @most += 1
  @unsure += Int(is_unsure)
}

// Goes backward, since a case's slot is taken at its last follower and is free before the case.
fn Script.add_slots(edit self, docket: Docket) {
  proved require are_roles_of(docket, @roles), @slot_uses.is_empty()
  proved require @slot_count == docket.rules.judges.size + 1
  claim are_roles_of(docket, @roles) and are_slots_of(docket, @roles, @slot_uses, @slots_by_step)

  var slots = Map<CaseId, u32>(), free = List<u32>()

  // By step, with one more at the end. Until the uses are reversed, `first_use` counts back.
  spec var steps =
    range_list(0, docket.size() + 1).map(_ => StepSlots { first_use: 0, read: -1, written: -1 })
  for id, case in reverse docket.log.cases {
    invariant are_roles_of(docket, @roles) and steps.size == docket.size() + 1
    invariant are_apart(slots, free, docket.rules.judges.size + 1, @slot_count, id)
    invariant every earlier in 0..id {
      if slots.has(earlier) { @roles[earlier].is_followed }
    }

    invariant steps[id].first_use == @slot_uses.size and steps[docket.size()].first_use == 0
    invariant every step in id..docket.size() {
      is_listed_backward(docket, @roles[step], @slot_uses, steps[step], steps[step + 1])
    }

    invariant every step in id..docket.size() {
      will_read_its_judge(docket, steps, slots, id, step)
    }

    spec var written = -1
    if @roles[id].is_followed {
      slot = slots.swap_remove(id) else panic("a followed case has a slot")
      @slot_uses.push(slot)
      free.push(slot)
      spec written = slot
    }

    if docket.followed_case(id) is some(earlier) {
      slot = slots.get_or_insert_by(earlier, () => free.pop() else u32(@slot_count))
      @slot_count = max(@slot_count, slot + 1)
      @roles[earlier].is_followed = true
      @slot_uses.push(slot)
    } else if case.follows is not none {
      @slot_uses.push(u32(docket.log.earlier_judge(case) else docket.rules.judges.size))
    }

    spec last_use = if case.follows is none { -1 } else { Int(@slot_uses[@slot_uses.size - 1]) }
    spec steps[id] = StepSlots { first_use: @slot_uses.size, read: last_use, written }
  }

  spec backward = @slot_uses
  @slot_uses.reverse()
  @slots_by_step = proof_only(turned_around(steps, @slot_uses.size))
  proof slots_turn_around(docket, @roles, backward, steps, slots)
}

fn days_of(docket: Docket) -> List<Day> {
  claim are_days_of(docket, result) and start_of(result, result.size) == docket.log.cases.size

  (rules, log) = (docket.rules, docket.log)
  everyone = List<JudgeId>.filled_by(rules.judges.size, id => id)
  var days = List<Day>(), first_step: Size = 0, unpaid = docket.credits[..]
  while first_step < log.cases.size {
    invariant are_days_of(docket, days)
      and start_of(days, days.size) == first_step <= log.cases.size
    invariant unpaid == docket.credits[paid_before(docket, first_step)..]

    date = docket.entry(first_step).filing.date
    proof day_is_cut_off(docket, first_step)
    end_step = log.cases.partition_point(case => log.filings[case.filing].date <= date)
    due = unpaid[..unpaid.partition_point(credit => credit.date <= date)]
    prove every step in first_step..end_step { day_in(log, step) == day_in(log, first_step) }
    prove paid_before(docket, first_step) + due.size == paid_by(docket, first_step)

    days.push(Day {
      first_step,
      end_step,
      credits: due.map(it => Credit {
        pool: it.pool,
        judge: it.judge,
        amount: tracked(rules, it.amount),
      }),
      present: everyone.filter(id => not rules.judges[id].is_on_leave(date)),
    })

    if end_step <= first_step { panic("the cases are in the order of their dates") }
    (first_step, unpaid) = (end_step, unpaid[due.size..])
  }

  days
}

fn filing_of(docket: Docket, id: Size) -> Filing {
  claim is_filing_of(docket, id, result)

  rules = docket.rules
  case_type = docket.log.filings[id].case_type
  weightless = rules.case_types.size + rules.case_types[case_type].pool
  Filing {
    panel: u32(docket.panels.ids[id]),
    case_type: u32(case_type),
    related_kind: u32(if rules.related_cases_add_workload { case_type } else { weightless }),
  }
}

fn kinds_of(rules: Rules) -> List<Kind> {
  claim are_kinds_of(rules, result)

  var kinds = rules.case_types.map(case_type => Kind {
    pool: case_type.pool,
    // A charge that doesn't fit is one that no case of the log could bring.
    charges: rules.judges.map(judge => {
      if rules.workload is none {
        0
      } else {
        u32.of(charge(case_type.weight.units, judge.share)) else u32.max_value()
      }
    }),
  })

  if not rules.related_cases_add_workload {
    for pool in 0..rules.pools.size {
      kinds.push(Kind { pool, charges: List.filled(rules.judges.size, 0) })
    }
  }

  kinds
}

// Tests the worst that could happen: a judge bears every case that they're eligible for, and any
// other that the log gives them.
fn fits_in_lanes(docket: Docket) -> Bool {
  claim result == is_small_enough(docket)

  rules = docket.rules
  curve = curve_of(rules)
  if rules.judges.sum(judge => judge.share) * curve.plateau >= 1 << 31 { return false }
  if rules.workload is none { return true }

  var highest = List.filled_by(rules.pools.size, pool => {
    rules.judges.map(judge => Int(judge.opening_balances[pool].units))
  })

  for at, credit in docket.credits {
    invariant is_worst_so_far(docket, highest, at, 0, [])

    highest[credit.pool][credit.judge] += credit.amount
  }

  for id, load in docket.log.loads(rules) {
    invariant is_worst_so_far(docket, highest, docket.credits.size, id, [])

    case_type = rules.case_types[docket.log.filings[id].case_type]
    panel = docket.panels.for_filing(id)
    for seat, judge in panel {
      invariant is_worst_so_far(docket, highest, docket.credits.size, id, panel[..seat])

      highest[case_type.pool][judge] += load
        * charge(case_type.weight.units, rules.judges[judge].share)
    }
  }

  prove every pool in 0..rules.pools.size {
    every judge in 0..rules.judges.size {
      highest[pool][judge] == worst_if_eligible(docket, pool, judge)
    }
  } by {
    filings_cover_cases(docket, docket.log.cases.size, pool, judge)
  }

  for id in 0..docket.size() {
    invariant is_worst_up_to(docket, highest, id)

    if not docket.misassigned[id] { continue }
    entry = docket.entry(id)
    if entry.case.judge is some(judge) and not entry.eligible.has(judge) {
      pool = rules.case_types[entry.filing.case_type].pool
      highest[pool][judge] += charge(entry.weight(rules), rules.judges[judge].share)
    }
  }

  highest.all(pool => pool.all(balance => balance + curve.cutoff < 1 << 32))
}

// Every draw's tickets fit in 31 bits, and every balance in 32 with room for the cutoff.
pub spec fn is_small_enough(docket: Docket) -> Bool {
  rules = docket.rules
  curve = curve_of(rules)
  rules.judges.sum(judge => judge.share) * curve.plateau < 1 << 31
    and (rules.workload is none or every pool in 0..rules.pools.size {
      every judge in 0..rules.judges.size {
        worst_balance(docket, pool, judge) + curve.cutoff < 1 << 32
      }
    })
}

spec fn worst_balance(docket: Docket, pool: Int, judge: Int) -> Int {
  worst_if_eligible(docket, pool, judge)
    + wrongly_charged(docket, docket.log.cases.size, pool, judge)
}

spec fn worst_if_eligible(docket: Docket, pool: Int, judge: Int) -> Int {
  model.opening_balance(docket, pool, judge)
    + model.credited(docket.credits, docket.credits.size, pool, judge)
    + most_charged(docket, docket.log.cases.size, pool, judge)
}

spec fn most_charged(docket: Docket, end: Int, pool: Int, judge: Int) -> Int {
  claim result >= 0

  if end <= 0 { return 0 }
  could_get = docket.is_open_to(end - 1, judge) and pool_of(docket, end - 1) == pool
  most_charged(docket, end - 1, pool, judge)
    + if could_get { model.charge_of(docket, end - 1, judge) } else { 0 }
}

// What those of the first `end` cases add that the log gives to a judge who's ineligible for them.
spec fn wrongly_charged(docket: Docket, end: Int, pool: Int, judge: Int) -> Int {
  claim result >= 0

  if end <= 0 { return 0 }
  id = end - 1
  is_theirs = model.judge_of(model.logged(docket), id) == judge and pool_of(docket, id) == pool
  wrongly_charged(docket, id, pool, judge)
    + if is_theirs and not docket.is_open_to(id, judge) {
      model.charge_of(docket, id, judge)
    } else {
      0
    }
}

// With no rule on workload, every balance stays at zero, and each judge has their share of tickets.
fn curve_of(rules: Rules) -> Curve {
  rules.workload.map(Curve.of) else Curve { cutoff: 1, plateau: 1 }
}

fn tracked(rules: Rules, amount: Int) -> u32 {
  if rules.workload is none { 0 } else { u32(amount) }
}
