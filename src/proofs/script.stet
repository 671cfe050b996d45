part of script

// The script says all that its docket does about the replays, and its numbers fit in the lanes.
pub spec fn Script.is_faithful(self) -> Bool {
  opaque
  (docket, rules) = (@docket, @docket.rules)
  is_small_enough(docket)
    and are_days_of(docket, @days)
    and start_of(@days, @days.size) == docket.log.cases.size
    and are_roles_of(docket, @roles)
    and are_bearers_of(docket, @bearers, docket.log.cases.size)
    and are_slots_of(docket, @roles, @slot_uses, @slots_by_step)
    and are_kinds_of(rules, @kinds)
    and @filing_ids == docket.log.cases.map(case => case.filing)
    and @filings.size == docket.log.filings.size
    and (every id, filing in @filings { is_filing_of(docket, id, filing) })
    and @group_ids == docket.groups.ids
    and @panels == docket.panels.list
    and @has_the_court()
    and are_sizes_of(docket, @bucket_sizes, docket.log.cases.size)
}

pub spec fn Script.has_the_court(self) -> Bool {
  rules = @docket.rules
  @shares.size == rules.judges.size
    and (every judge, share in @shares { share == rules.judges[judge].share })
    and @opening_balances.size == rules.pools.size
    and (every pool, row in @opening_balances {
      row.size == rules.judges.size and every judge, amount in row {
        amount == in_lanes(rules, model.opening_balance(@docket, pool, judge))
      }
    })
    and @cutoff == curve_of(rules).cutoff
    and @plateau == curve_of(rules).plateau
    and 1 <= @plateau <= @cutoff
    and @layout.is_for(@docket)
    and @bucket_sizes.size == tally.bucket_count(@docket)
}

// What an amount of workload comes to in the lanes.
pub spec fn in_lanes(rules: Rules, amount: Int) -> Int {
  if rules.workload is none { 0 } else { amount }
}

pub spec fn start_of(days: [Day], at: Int) -> Int {
  if 0 < at <= days.size { days[at - 1].end_step } else { 0 }
}

// How many credits were paid before the step before this one.
pub spec fn paid_before(docket: Docket, step: Int) -> Int {
  claim 0 <= result <= docket.credits.size

  if step <= 0 { 0 } else { paid_by(docket, step - 1) }
}

spec fn are_days_of(docket: Docket, days: [Day]) -> Bool {
  every at, day in days {
    day.first_step == start_of(days, at) and is_day_of(docket, day)
  }
}

pub spec fn is_day_of(docket: Docket, day: Day) -> Bool {
  paid = paid_before(docket, day.first_step)
  day.first_step < day.end_step <= docket.log.cases.size
    and paid + day.credits.size <= docket.credits.size
    and (every step in day.first_step..day.end_step {
      paid_by(docket, step) == paid + day.credits.size
    })
    and (every judge in day.present { judge < docket.rules.judges.size })
    and (every step in day.first_step..day.end_step {
      every judge in 0..docket.rules.judges.size {
        if docket.is_open_to(step, judge) { day.present.has(judge) }
      }
    })
    and every i, credit in day.credits {
      credit.pool == docket.credits[paid + i].pool
        and credit.judge == docket.credits[paid + i].judge
        and credit.amount == in_lanes(docket.rules, docket.credits[paid + i].amount)
    }
}

proof fn day_is_cut_off(docket: Docket, step: Int) {
  require model.has_case(docket, step)
  claim paid_before(docket, step) <= paid_by(docket, step)
  claim every i, credit in docket.credits {
    (i < paid_by(docket, step)) == (credit.date.day_number() <= day_in(docket.log, step))
  }

  model.due_come_first(docket.credits, day_in(docket.log, step))
}

pub spec fn are_sizes_of(docket: Docket, sizes: [BucketSize], end: Int) -> Bool {
  every bucket, size in sizes { size.most == size_of_bucket(docket, end, bucket) }
}

// The same, partway through a case, which has only been added to its groups for the first `by`
// options.
spec fn are_sizes_within(docket: Docket, sizes: [BucketSize], id: Int, by: Int) -> Bool {
  every bucket, size in sizes {
    group = docket.groups.list.get(bucket - group_bucket(docket, 0))
    end = if group is some(it) and it.by >= by { id } else { id + 1 }
    size.most == size_of_bucket(docket, end, bucket)
  }
}

// How many of the first `end` cases could be in the bucket, and have an eligible judge.
pub spec fn size_of_bucket(docket: Docket, end: Int, bucket: Int) -> Int {
  claim 0 <= result <= max(end, 0)

  if end <= 0 { return 0 }
  could_follow = docket.log.cases.get(end - 1) is some(case) and case.follows is not none
  could_be_in = tally.is_in_if_drawn(docket, end - 1, bucket)
    or (could_follow and bucket == tally.set_aside_bucket(docket))
  counts = could_be_in and not model.panel_of(docket, end - 1).is_empty()
  size_of_bucket(docket, end - 1, bucket) + Int(counts)
}

spec fn are_roles_of(docket: Docket, roles: [Role]) -> Bool {
  roles.size == docket.log.cases.size and every id, role in roles { is_role_of(docket, id, role) }
}

spec fn is_role_of(docket: Docket, id: Int, role: Role) -> Bool {
  case = docket.log.cases.get(id) else return false
  role.is_related == (case.follows is not none)
    and role.is_candidate == docket.candidates[id]
    and role.is_misassigned == docket.misassigned[id]
}

// These are the log's judges of the misassigned cases among the first `end`.
spec fn are_bearers_of(docket: Docket, bearers: Map<CaseId, Position>, end: Int) -> Bool {
  every id, case in docket.log.cases {
    bearers.get(id) == if id < end and docket.misassigned[id] { case.judge } else { none }
  }
}

spec fn is_filing_of(docket: Docket, id: Int, filing: Filing) -> Bool {
  rules = docket.rules
  if not (0 <= id < docket.log.filings.size) { return false }
  case_type = docket.log.filings[id].case_type
  weightless = rules.case_types.size + rules.case_types[case_type].pool
  filing.panel == docket.panels.ids[id]
    and filing.case_type == case_type
    and filing.related_kind == if rules.related_cases_add_workload { case_type } else { weightless }
}

spec fn are_kinds_of(rules: Rules, kinds: [Kind]) -> Bool {
  types = rules.case_types.size
  kinds.size == types + (if rules.related_cases_add_workload { 0 } else { rules.pools.size })
    and every id, kind in kinds {
      kind.pool == (if id < types { rules.case_types[id].pool } else { id - types })
        and kind.charges.size == rules.judges.size
        and every judge, amount in kind.charges {
          weight = if id < types { rules.case_types[id].weight.units } else { 0 }
          amount == min(in_lanes(rules, weight * 100 / rules.judges[judge].share), (1 << 32) - 1)
        }
    }
}

// Each step's items are in `uses`, and each related one finds its earlier case's judge in its slot.
spec fn are_slots_of(docket: Docket, roles: [Role], uses: [u32], steps: [StepSlots]) -> Bool {
  roles.size == docket.log.cases.size
    and steps.size == roles.size + 1
    and steps[0].first_use == 0
    and (every step, role in roles { is_listed(docket, role, uses, steps[step], steps[step + 1]) })
    and every step in 0..roles.size { reads_its_judge(docket, steps, step) }
}

pub spec fn is_listed(
  docket: Docket,
  role: Role,
  uses: [u32],
  own: StepSlots,
  next: StepSlots,
) -> Bool {
  0 <= own.first_use
    and next.first_use == own.first_use + Int(role.is_related) + Int(role.is_followed)
    and next.first_use <= uses.size
    and (if role.is_related { own.read == uses[own.first_use] })
    and if role.is_followed {
      own.written == uses[next.first_use - 1] and own.written > docket.rules.judges.size
    } else {
      own.written == -1
    }
}

spec fn is_listed_backward(
  docket: Docket,
  role: Role,
  uses: [u32],
  own: StepSlots,
  next: StepSlots,
) -> Bool {
  0 <= next.first_use
    and own.first_use == next.first_use + Int(role.is_related) + Int(role.is_followed)
    and own.first_use <= uses.size
    and (if role.is_related { own.read == uses[own.first_use - 1] })
    and if role.is_followed {
      own.written == uses[next.first_use] and own.written > docket.rules.judges.size
    } else {
      own.written == -1
    }
}

pub spec fn reads_its_judge(docket: Docket, steps: [StepSlots], step: Int) -> Bool {
  if not (model.has_case(docket, step) and step < steps.size) { return false }
  slot = steps[step].read
  match docket.log.cases[step].follows {
    none => true
    some(:before_log(judge)) => slot == judge
    some(:in_log(earlier)) if docket.anchored[step] =>
      slot == (docket.log.cases[earlier].judge else docket.rules.judges.size)
    some(:in_log(earlier)) => steps[earlier].written == slot
      and every i in earlier + 1..step { steps[i].written != slot }
  }
}

// The same, when only the steps from `start` on have their slots, and `slots` has those of the
// earlier cases that they follow.
spec fn will_read_its_judge(
  docket: Docket,
  steps: [StepSlots],
  slots: Map<CaseId, u32>,
  start: Int,
  step: Int,
) -> Bool {
  if not (model.has_case(docket, step) and 0 <= start and step < steps.size) { return false }
  slot = steps[step].read
  match docket.log.cases[step].follows {
    none => true
    some(:before_log(judge)) => slot == judge
    some(:in_log(earlier)) if docket.anchored[step] =>
      slot == (docket.log.cases[earlier].judge else docket.rules.judges.size)
    some(:in_log(earlier)) => (if earlier < start {
      slots.get(earlier) is some(kept) and kept == slot
    } else {
      steps[earlier].written == slot
    }) and every i in max(start, earlier + 1)..step { steps[i].written != slot }
  }
}

// No slot is kept for two cases, or is both kept and free, and none is among the first `fixed`.
spec fn are_apart(slots: Map<CaseId, u32>, free: [u32], fixed: Int, count: Int, end: Int) -> Bool {
  fixed <= count
    and (every slot in free { fixed <= slot < count })
    and (every j in 0..free.size {
      every i in 0..j { free[i] != free[j] }
    })
    and (every id in 0..end {
      if slots.get(id) is some(slot) { fixed <= slot < count and not free.has(slot) }
    })
    and every j in 0..end {
      every i in 0..j { not slots.has(i) or slots.get(i) != slots.get(j) }
    }
}

spec fn turned_around(steps: [StepSlots], total: Size) -> [StepSlots] {
  steps.map(step => StepSlots { ..step, first_use: total - step.first_use.clamp(0, total) })
}

proof fn slots_turn_around(
  docket: Docket,
  roles: [Role],
  uses: List<u32>,
  steps: [StepSlots],
  slots: Map<CaseId, u32>,
) {
  require roles.size == docket.log.cases.size, steps.size == roles.size + 1
  require uses.size <= 1 << 56, steps[0].first_use == uses.size
  require every step, role in roles {
    is_listed_backward(docket, role, uses, steps[step], steps[step + 1])
  }

  require every step in 0..roles.size { will_read_its_judge(docket, steps, slots, 0, step) }
  claim are_slots_of(docket, roles, uses.reversed(), turned_around(steps, uses.size))
}
