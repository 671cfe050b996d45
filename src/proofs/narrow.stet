part of narrow

pub spec fn Plan.is_for(self, script: Script) -> Bool {
  0 < script.shares.size <= nobody
    and @cutoff == script.cutoff
    and @cutoff + @max_charge <= u16.max_value()
    and @deck.plateau == script.plateau
    and @deck.factor > 0
    and (every judge, share in script.shares { share == @deck.factor * @deck.shares[judge] })
    and @panels.size == script.panels.size
    and (every id, panel in @panels {
      every judge in 0..64 { has_bit(panel, judge) == script.panels[id].has(judge) }
    })
    and @kinds.size == script.kinds.size
    and (every id, kind in @kinds {
      is_kind_of(script, id, kind) and kind.max_charge <= @max_charge
    })
    and @sections.size == script.opening_balances.size
    and every pool, sections in @sections { are_sections_of(script, pool, sections) }
}

spec fn is_kind_of(script: Script, id: Int, kind: Kind) -> Bool {
  wide = script.kinds.get(id) else return false
  kind.pool == wide.pool
    and wide.charges.size <= 64
    and (every judge, charge in wide.charges { kind.charges[judge] == charge })
    and every charge in kind.charges { charge <= kind.max_charge }
}

spec fn are_sections_of(script: Script, pool: Int, sections: [JudgeSet]) -> Bool {
  are_apart(sections) and has_the_hearers(script, pool, sections, script.layout.type_count)
}

// Whoever hears one of the first `types`, if it's in the pool, is in a section.
spec fn has_the_hearers(script: Script, pool: Int, sections: [JudgeSet], types: Int) -> Bool {
  every id in 0..min(types, script.layout.buckets.size) {
    if script.kinds.get(id) is some(kind) and kind.pool == pool {
      every judge in 0..64 {
        if script.layout.buckets[id].judges.has(judge) { is_in_any(sections, judge) }
      }
    }
  }
}

spec fn is_part(sections: [JudgeSet], seen: JudgeSet, hearers: JudgeSet, part: JudgeSet) -> Bool {
  part == hearers & ~seen
    or any section in sections { part == section & hearers or part == section & ~hearers }
}

proof fn parts_are_apart(
  sections: [JudgeSet],
  seen: JudgeSet,
  hearers: JudgeSet,
  parts: [JudgeSet],
) {
  require are_apart(sections),
    every judge in 0..64 { has_bit(seen, judge) == is_in_any(sections, judge) }
  require parts
    == sections.flat_map(section => [section & hearers, section & ~hearers]) + [hearers & ~seen]
  claim are_apart(parts)
  claim every judge in 0..64 { is_in_any(parts, judge) == has_bit(seen | hearers, judge) }

  prove every part in parts { is_part(sections, seen, hearers, part) }

  prove every one in parts {
    every other in parts { one == other or one & other == 0 }
  }
}

proof fn is_in_a_section(script: Script, plan: Plan, years: Years, step: Int, judge: Int) {
  require years.are_of(script), plan.is_for(script), years.docket.is_open_to(step, judge)
  claim pool_of(years.docket, step) < plan.sections.size
  claim is_in_any(plan.sections[pool_of(years.docket, step)], judge)

  case_type = model.type_of(years.docket, step)

  prove counts.could_get(years.docket, case_type, judge)
}

// The lanes have had `paid` credits and `end` cases.
spec fn Lanes.are_at(self, script: Script, plan: Plan, years: Years, paid: Int, end: Int) -> Bool {
  @roller.seed == years.seed
    and @roller.first == years.first
    and @roller.next == end
    and has_pools(@pools, plan, years, paid, end)
    and has_counters(@counters, script, years, end)
    and has_slots(@slots, @next_use, script, years, end)
}

spec fn has_pools(pools: [Pool], plan: Plan, years: Years, paid: Int, end: Int) -> Bool {
  pools.size == years.docket.rules.pools.size
    and plan.sections.size == pools.size
    and every id, pool in pools {
      pool.is_idle()
        and pool.sections == plan.sections[id]
        and pool.cutoff == plan.cutoff
        and pool.max_charge == plan.max_charge
        and has_balances(pool, years, paid, end, id)
    }
}

spec fn has_balances(pool: Pool, years: Years, paid: Int, end: Int, id: Int) -> Bool {
  every judge in 0..years.docket.rules.judges.size {
    every k in 0..width {
      pool.balance(judge, k) == years.balance(k, paid, end, id, judge)
    }
  }
}

spec fn has_present(pool: Pool, present: JudgeSet) -> Bool {
  every judge in 0..64 {
    has_bit(pool.present, judge) == (has_bit(present, judge) and is_in_any(pool.sections, judge))
  }
}

// Each of these steps' pools knows that its eligible judges are present.
spec fn are_present(pools: [Pool], years: Years, first: Int, end: Int) -> Bool {
  (every pool in pools {
    every judge in 0..64 {
      if has_bit(pool.present, judge) { judge < years.docket.rules.judges.size }
    }
  })
    and every step in first..end {
      every judge in 0..64 {
        if years.docket.is_open_to(step, judge) {
          pool_of(years.docket, step) < pools.size
            and has_bit(pools[pool_of(years.docket, step)].present, judge)
        }
      }
    }
}

spec fn has_counters(counters: [Counter], script: Script, years: Years, end: Int) -> Bool {
  counters.size == script.layout.buckets.size == script.bucket_sizes.size
    and every id, counter in counters {
      counter.judges == script.layout.buckets[id].judges
        and counter.room == script.bucket_sizes[id].most
        and every seat, judge in counter.judges {
          every k in 0..width { counter.count(seat, k) == years.count(k, end, id, judge) }
        }
    }
}

spec fn has_counters_within(
  counters: [Counter],
  script: Script,
  years: Years,
  step: Int,
  by: Int,
) -> Bool {
  counters.size == script.layout.buckets.size == script.bucket_sizes.size
    and every id, counter in counters {
      counter.judges == script.layout.buckets[id].judges
        and counter.room == script.bucket_sizes[id].most
        and every seat, judge in counter.judges {
          every k in 0..width {
            counter.count(seat, k) == years.count_within(k, step, by, id, judge)
          }
        }
    }
}

spec fn stands_for(lane: u8, judge: Int) -> Bool {
  lane == if judge == -1 { Int(nobody) } else { judge }
}

spec fn has_slots(slots: [Judges], next_use: Int, script: Script, years: Years, step: Int) -> Bool {
  0 <= step < script.slots_by_step.size
    and next_use == script.slots_by_step[step].first_use
    and every slot in 0..slots.size {
      every k in 0..width {
        stands_for(slots[slot][k], years.in_slot(script.slots_by_step, k, step, slot))
      }
    }
}

// Each lane has the judge that the case has to go to, or nobody.
spec fn are_bound(bound: Judges, years: Years, step: Int) -> Bool {
  every k in 0..width { stands_for(bound[k], years.bound(k, step)) }
}

spec fn are_winners(winners: Judges, years: Years, step: Int) -> Bool {
  every k in 0..width { stands_for(winners[k], years.winner(k, step)) }
}

spec fn are_assigned(chosen: Judges, years: Years, step: Int) -> Bool {
  every k in 0..width { stands_for(chosen[k], years.judge(k, step)) }
}

spec fn Step.is_at(self, script: Script, plan: Plan, number: Int) -> Bool {
  filing = filing_at(script, number)
  script.roles.get(number) == @role
    and plan.panels.get(filing.panel) == @eligible
    and @kind == kind_at(script, number) < plan.kinds.size
    and @pool == plan.kinds[@kind].pool
    and @bucket == script.bucket_of(filing, @role)
}

spec fn is_panel(eligible: JudgeSet, years: Years, step: Int) -> Bool {
  every judge in 0..64 {
    has_bit(eligible, judge) == years.docket.is_open_to(step, judge)
  }
}

proof fn step_is_right(script: Script, plan: Plan, years: Years, step: Step, number: Int) {
  require years.are_of(script), plan.is_for(script), model.has_case(years.docket, number)
  require step.is_at(script, plan, number)

  spec (docket, slots) = (years.docket, script.slots_by_step)
  claim docket.rules.judges.size <= nobody and is_panel(step.eligible, years, number)
  claim step.pool == pool_of(docket, number) and step.bucket == tally.bucket_of(docket, number)
  claim step.role.is_related == (docket.log.cases[number].follows is not none)
  claim number + 1 < slots.size
    and is_listed(docket, step.role, script.slot_uses, slots[number], slots[number + 1])
  claim plan.kinds[step.kind].max_charge <= plan.max_charge
  claim every charge in plan.kinds[step.kind].charges { charge <= plan.kinds[step.kind].max_charge }
  claim every judge in 0..docket.rules.judges.size {
    plan.kinds[step.kind].charges[judge] == charge_at(script, number, judge)
  }

  claim every k in 0..width {
    earlier = years.earlier(k, number)
    years.judge(k, number)
        == (if docket.is_open_to(number, earlier) { earlier } else { years.drawn(k, number) })
      and (step.role.is_related or earlier == -1)
      and if step.eligible == 0 {
        years.drawn(k, number) == -1
      } else {
        docket.is_open_to(number, years.drawn(k, number))
      }
  }

  years.look_up(script, number)
  years.outcome(number)
}

proof fn slot_is_read(
  slots: [Judges],
  slot: Int,
  bound: Judges,
  eligible: JudgeSet,
  script: Script,
  years: Years,
  step: Int,
) {
  require years.are_of(script),
    model.has_case(years.docket, step),
    years.docket.rules.judges.size <= nobody
  require years.docket.log.cases[step].follows is not none, is_panel(eligible, years, step)
  require step < script.slots_by_step.size,
    0 <= slot < slots.size,
    slot == script.slots_by_step[step].read
  require has_slots(slots, script.slots_by_step[step].first_use, script, years, step)
  require every k in 0..width {
    bound[k] == if has_bit(eligible, slots[slot][k] & 63) { slots[slot][k] & 63 } else { nobody }
  }

  claim are_bound(bound, years, step)

  years.read_slot(script, step)
}

proof fn slot_is_written(
  before: [Judges],
  after: [Judges],
  next_use: Int,
  chosen: Judges,
  script: Script,
  years: Years,
  step: Int,
) {
  spec steps = script.slots_by_step

  require 0 <= step, step + 1 < steps.size, are_assigned(chosen, years, step)
  require has_slots(before, steps[step].first_use, script, years, step),
    next_use == steps[step + 1].first_use
  require after.size == before.size
  require every slot in 0..after.size {
    every k in 0..width {
      after[slot][k] == if slot == steps[step].written { chosen[k] } else { before[slot][k] }
    }
  }

  claim has_slots(after, next_use, script, years, step + 1)
}

spec fn least_loaded(years: Years, step: Int) -> [Int] {
  claim result.size == width
  claim every k in 0..width { result[k] == years.least_loaded(k, step) }

  range_list(0, width).map(k => years.least_loaded(k, step))
}

spec fn drawn_judges(years: Years, step: Int) -> [Int] {
  claim result.size == width
  claim every k in 0..width { result[k] == years.drawn(k, step) }

  range_list(0, width).map(k => years.drawn(k, step))
}

proof fn pool_is_ready(
  pools: [Pool],
  script: Script,
  plan: Plan,
  years: Years,
  eligible: JudgeSet,
  step: Int,
) {
  spec (paid, id) = (paid_by(years.docket, step), pool_of(years.docket, step))

  require years.are_of(script),
    model.has_case(years.docket, step),
    years.docket.rules.judges.size <= nobody
  require has_pools(pools, plan, years, paid, step), are_present(pools, years, step, step + 1)
  require is_panel(eligible, years, step), eligible != 0

  claim pools[id].fits() and is_within(eligible, pools[id].present)
  claim pools[id].are_least(eligible, least_loaded(years, step))

  years.balances_fit(script, paid, step)
  prove every k in 0..width { has_bit(eligible, years.least_loaded(k, step)) }

  prove every k in 0..width {
    every judge in 0..64 {
      if has_bit(eligible, judge) {
        years.standing(k, step, years.least_loaded(k, step)) <= years.standing(k, step, judge)
      }
    }
  }
}

// The draw that the lanes make has the model's winners.
proof fn draw_is_won(
  script: Script,
  plan: Plan,
  years: Years,
  step: Int,
  pool: Pool,
  eligible: JudgeSet,
  contenders: JudgeSet,
  ceiling: Row,
  roll: Halves,
) {
  spec least = least_loaded(years, step)
  spec draw = Draw {
    deck: plan.deck,
    contenders,
    offsets: pool.offsets,
    ceiling,
    roll,
    holders: drawn_judges(years, step),
  }

  require years.are_of(script),
    plan.is_for(script),
    is_panel(eligible, years, step),
    pool.cutoff == plan.cutoff
  require has_balances(pool, years, paid_by(years.docket, step), step, pool_of(years.docket, step))
  require pool.gives_leads(eligible, contenders, least)
  require every k in 0..width {
    ceiling[k] == offset_of(pool.offsets, least[k], k) + pool.cutoff
      and roll.at(k) == years.roll(k, step)
      and years.docket.is_open_to(step, years.drawn(k, step))
  }

  claim draw.is_won()
  claim every k in 0..width { has_bit(contenders, years.drawn(k, step)) }

  prove every k in 0..width {
    every judge in 0..64 {
      years.tickets(k, step, judge) == plan.deck.factor * draw.held(k, judge)
    }
  } by {
    if has_bit(eligible, judge) {
      years.deal_one(script, k, step, judge)
      lead = years.standing(k, step, judge) - years.standing(k, step, least[k])
      prove lead == pool.balance(judge, k) - pool.balance(least[k], k)
    }
  }

  prove every k in 0..width {
    holder = years.drawn(k, step)
    draw.before(k, holder) <= draw.ticket(k) < draw.before(k, holder + 1)
      and has_bit(contenders, holder)
  } by {
    lane_is_won(draw, years, k, step)
  }
}

proof fn lane_is_won(draw: Draw, years: Years, k: Int, step: Int) {
  spec (holder, factor) = (years.drawn(k, step), draw.deck.factor)

  require years.docket.rules.judges.size <= 64, factor > 0, years.docket.is_open_to(step, holder)
  require draw.roll.at(k) == years.roll(k, step)
  require every judge in 0..64 {
    years.tickets(k, step, judge) == factor * draw.held(k, judge)
  }

  claim draw.before(k, holder) <= draw.ticket(k) < draw.before(k, holder + 1)
  claim has_bit(draw.contenders, holder)

  everyone = years.docket.rules.judges.size
  before_is_scaled(draw, years, k, step, holder)
  before_is_scaled(draw, years, k, step, 64)
  nobody_else_has_tickets(years, k, step, 64)
  years.holder_wins(k, step, holder)
  factor_changes_nothing(
    factor,
    draw.before(k, holder),
    draw.before(k, holder + 1),
    draw.before(k, 64),
    years.roll(k, step),
  )
}

proof fn before_is_scaled(draw: Draw, years: Years, k: Int, step: Int, end: Int) {
  require 0 <= end <= 64
  require every judge in 0..64 {
    years.tickets(k, step, judge) == draw.deck.factor * draw.held(k, judge)
  }

  claim years.tickets_before(k, step, end) == draw.deck.factor * draw.before(k, end)

  if end > 0 { before_is_scaled(draw, years, k, step, end - 1) }
}

proof fn nobody_else_has_tickets(years: Years, k: Int, step: Int, end: Int) {
  require end >= years.docket.rules.judges.size
  claim years.tickets_before(k, step, end) == years.all_tickets(k, step)

  if end > years.docket.rules.judges.size { nobody_else_has_tickets(years, k, step, end - 1) }
}

// Dividing everyone's tickets by a common factor leaves the winner the same.
proof fn factor_changes_nothing(factor: Int, start: Int, end: Int, total: Int, roll: u32) {
  require factor > 0,
    total >= 0,
    factor * start <= model.ticket_at(factor * total, roll) < factor * end
  claim start <= scaled(total, roll) < end
}

// A misassigned case leaves the balances as they were, until its bearer is charged.
proof fn case_is_charged(
  before: [Pool],
  after: [Pool],
  script: Script,
  plan: Plan,
  years: Years,
  step: Int,
) {
  spec (paid, id) = (paid_by(years.docket, step), pool_of(years.docket, step))
  spec adds = not is_misassigned_at(script, step)

  require years.are_of(script),
    model.has_case(years.docket, step),
    has_pools(before, plan, years, paid, step)
  require after.size == before.size,
    every other in 0..after.size { other == id or identical(after[other], before[other]) }
  require after[id].is_idle(), after[id].is_like(before[id])
  require every judge in 0..years.docket.rules.judges.size {
    every k in 0..width {
      after[id].balance(judge, k)
        == before[id].balance(judge, k)
          + if adds and years.judge(k, step) == judge { charge_at(script, step, judge) } else { 0 }
    }
  }

  claim has_pools(after, plan, years, paid, if adds { step + 1 } else { step })

  years.charge(script, step)
}

// The judges were added to one counter, and the others are as they were.
spec fn are_added(before: [Counter], after: [Counter], id: Int, judges: Judges) -> Bool {
  0 <= id < after.size == before.size
    and (every other in 0..after.size { other == id or identical(after[other], before[other]) })
    and after[id].judges == before[id].judges
    and after[id].room == before[id].room
    and every seat, judge in after[id].judges {
      every k in 0..width {
        sum = before[id].count(seat, k) + Int(judges[k] & 63 == judge)
        sum > after[id].room or after[id].count(seat, k) == sum
      }
    }
}

// `between` has had the lanes in which an unsure case follows, and `after` the others too.
proof fn case_is_counted(
  before: [Counter],
  between: [Counter],
  after: [Counter],
  bound: Judges,
  counted: Judges,
  script: Script,
  years: Years,
  step: Int,
) {
  spec docket = years.docket

  require years.are_of(script), model.has_case(docket, step)
  require has_counters(before, script, years, step)
  require docket.rules.judges.size <= nobody, are_bound(bound, years, step)
  require if docket.candidates[step] {
    are_winners(counted, years, step)
  } else {
    are_assigned(counted, years, step)
  }

  require if docket.candidates[step] and docket.log.cases[step].follows is not none {
    are_added(before, between, tally.set_aside_bucket(docket), bound)
  } else {
    identical(between, before)
  }

  require are_added(between, after, tally.bucket_of(docket, step), counted)

  claim has_counters_within(after, script, years, step, 0)
  claim docket.candidates[step] or has_counters(after, script, years, step + 1)

  years.start(script)
  years.outcome(step)
  years.count_case(step)
  years.counts_fit(script, step + 1)
}

proof fn group_is_counted(
  before: [Counter],
  after: [Counter],
  winners: Judges,
  script: Script,
  years: Years,
  step: Int,
  by: Int,
  group: Int,
) {
  require years.are_of(script), model.has_case(years.docket, step)
  require 0 <= by < script.group_ids.size, step < script.group_ids[by].size
  require script.group_ids[by][step] is some(own) and own == group
  require has_counters_within(before, script, years, step, by)
  require years.docket.rules.judges.size <= nobody, are_winners(winners, years, step)
  require are_added(before, after, tally.group_bucket(years.docket, group), winners)

  claim has_counters_within(after, script, years, step, by + 1)

  years.start(script)
  years.count_in_group(script, step, by)
  years.counts_fit(script, step + 1)
}
