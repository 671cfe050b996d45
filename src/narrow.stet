// Replays in lanes of 16 bits, which is several times as fast as in 32. It suits a court of up to
// 63 judges, if one judge's tickets and one case's charge fit in a lane.
part proofs/narrow

import masks
import ./counts { cells_before }
import ./counter { Counter, Judges, nobody, width }
import ./judge_set { JudgeSet }
import ./model { paid_by, pool_of }
import ./narrow_dice { Halves, Roller }
import ./narrow_draw { Deck, Draw, scaled }
import ./pool { Pool, Row, are_apart, is_in_any, is_within, offset_of }
import ./script { Role, Script, is_listed, paid_before, start_of }
import ./tally
import ./years { Years, charge_at, filing_at, is_misassigned_at, kind_at, margin }

// What a script says, in the form that these lanes need.
pub type Plan {
  deck: Deck,
  panels: List<JudgeSet>,
  kinds: List<Kind>,
  sections: List<List<JudgeSet>>,  // by pool
  cutoff: u16,
  max_charge: u16,
}

data Kind { pool: Size, max_charge: u16, charges: [u16; 64] }

const no_charges = [u16(0); 64]

// Returns none if the court doesn't suit these lanes.
pub fn Plan.of(script: Script) -> Plan? {
  claim if result is some(plan) { plan.is_for(script) }

  if not (0 < script.shares.size <= nobody) { return none }
  var kinds = List<Kind>(), max_charge: u16 = 0
  for at, kind in script.kinds {
    invariant kinds.size == at
    invariant every id in 0..at {
      is_kind_of(script, id, kinds[id]) and kinds[id].max_charge <= max_charge
    }

    var narrow = Kind { pool: kind.pool, max_charge: 0, charges: [0; 64] }
    for judge, charge in kind.charges {
      invariant narrow.pool == kind.pool
        and every amount in narrow.charges { amount <= narrow.max_charge }
      invariant judge <= 64 and every i in 0..judge { narrow.charges[i] == kind.charges[i] }

      narrow.charges[judge] = try u16.of(charge)
      narrow.max_charge = max(narrow.max_charge, narrow.charges[judge])
    }

    max_charge = max(max_charge, narrow.max_charge)
    kinds.push(narrow)
  }

  if Int(script.cutoff) + max_charge > u16.max_value() { return none }
  Plan {
    deck: try Deck.of(script.shares, script.plateau),
    panels: script.panels.map(panel => judge_set.of(panel)),
    kinds,
    sections: List.filled_by(script.opening_balances.size, pool => sections_of(script, pool)),
    cutoff: u16(script.cutoff),
    max_charge,
  }
}

// Groups the judges by which of the pool's types they hear.
fn sections_of(script: Script, pool: Size) -> List<JudgeSet> {
  claim are_sections_of(script, pool, result)

  var sections = List<JudgeSet>(), seen: JudgeSet = 0
  for case_type in 0..script.layout.type_count {
    if script.kinds[case_type].pool != pool { continue }
    bucket = script.layout.buckets[script.layout.bucket_for(:evidence(case_type))]
    hearers = judge_set.of(bucket.judges)
    sections = split(sections, seen, hearers)
    seen |= hearers
  }

  sections
}

// Splits each section in two, and adds one for the hearers who are in none.
fn split(sections: [JudgeSet], seen: JudgeSet, hearers: JudgeSet) -> List<JudgeSet> {
  proved require are_apart(sections)
  proved require every judge in 0..64 { has_bit(seen, judge) == is_in_any(sections, judge) }
  claim are_apart(result)
  claim every judge in 0..64 { is_in_any(result, judge) == has_bit(seen | hearers, judge) }

  var parts = sections.flat_map(section => [section & hearers, section & ~hearers])
  parts.push(hearers & ~seen)
  proof parts_are_apart(sections, seen, hearers, parts)
  parts.retain(section => section != 0)
  parts
}

// Returns each cell's counts, for the replays that start at `first`.
pub fn replay(script: Script, plan: Plan, seed: u64, first: Size) -> List<[u32; width]> {
  proved require script.is_faithful() and plan.is_for(script)
  claim Years { docket: script.docket, seed, first }.are_counted(script, result)

  years: ProofOnly<Years> = proof_only(Years { docket: script.docket, seed, first })
  var lanes = Lanes.new(script, plan, seed, first, years)
  for at, day in script.days {
    spec start = start_of(script.days, at)

    invariant lanes.are_at(script, plan, years, paid_before(years.docket, start), start)

    start_day(edit lanes.pools, script, at, plan, years)
    lanes.replay_steps(script, plan, day.first_step, day.end_step, years)
  }

  cells_of(take lanes.counters, script, years)
}

// Pays a day's credits, and says who is present.
fn start_day(edit pools: [Pool], script: Script, at: Size, plan: Plan, years: ProofOnly<Years>) {
  require at < script.days.size
  spec start = script.days[at].first_step
  proved require years.are_of(script), plan.is_for(script)
  proved require has_pools(pools, plan, years, paid_before(years.docket, start), start)
  claim has_pools(pools, plan, years, paid_by(years.docket, start), start)
  claim are_present(pools, years, start, script.days[at].end_step)

  day = script.days[at]
  proof years.start_day(script, at)
  for i, credit in day.credits {
    invariant has_pools(
      pools,
      plan,
      years,
      paid_before(years.docket, day.first_step) + i,
      day.first_step,
    )

    proof years.pay(script, at, i)
    pools[credit.pool].add_credit(credit.judge, credit.amount)
  }

  present = judge_set.of(day.present)
  for id in 0..pools.size {
    invariant every done in 0..id { has_present(pools[done], present) }

    pools[id].set_present(present)
  }

  prove every step in day.first_step..day.end_step {
    every judge in 0..64 {
      if years.docket.is_open_to(step, judge) {
        is_in_any(plan.sections[pool_of(years.docket, step)], judge)
      }
    }
  } by {
    is_in_a_section(script, plan, years, step, judge)
  }
}

fn cells_of(
  take counters: List<Counter>,
  script: Script,
  years: ProofOnly<Years>,
) -> List<[u32; width]> {
  proved require years.are_of(script),
    has_counters(counters, script, years, years.docket.log.cases.size)
  claim years.are_counted(script, result)

  proof years.start(script)
  proof years.counts_fit(script, years.docket.log.cases.size)
  var cells = List<[u32; width]>(), rest = counters
  for id in 0..rest.size {
    invariant rest.size == old counters.size
      and every i in id..rest.size { identical(rest[i], (old counters)[i]) }
    invariant cells.size == cells_before(script.layout, id)

    rest[id].finish(edit cells)
  }

  cells
}

// A batch of replays, partway through the year.
type Lanes {
  roller: Roller,
  ticket_ends: [Row; 64],
  pools: List<Pool>,
  counters: List<Counter>,  // by bucket
  slots: List<Judges>,
  next_use: Size = 0,
}

fn Lanes.new(script: Script, plan: Plan, seed: u64, first: Size, years: ProofOnly<Years>) -> Lanes {
  proved require years.are_of(script), plan.is_for(script), years.seed == seed, years.first == first
  claim result.are_at(script, plan, years, 0, 0)

  proof years.start(script)

  buckets = script.layout.buckets
  var slots = List.filled(script.slot_count, [nobody; width])
  for judge in 0..script.shares.size { slots[judge] = [u8(judge); width] }

  Lanes {
    roller: Roller.new(seed, first),
    ticket_ends: [[0; width]; 64],
    pools: List.filled_by(plan.sections.size, id => {
      Pool.new(script.opening_balances[id], plan.sections[id], plan.cutoff, plan.max_charge)
    }),
    counters: List.filled_by(
      buckets.size,
      id => Counter.new(buckets[id].judges, script.bucket_sizes[id].most),
    ),
    slots,
  }
}

data Step { role: Role, eligible: JudgeSet, kind: Size, pool: Size, bucket: Size }

inline fn Step.at(script: Script, plan: Plan, number: Size) -> Step {
  claim result.is_at(script, plan, number)

  role = script.roles[number]
  filing = script.filings[script.filing_ids[number]]
  kind = filing.kind_for(role)
  Step {
    role,
    eligible: plan.panels[filing.panel],
    kind,
    pool: plan.kinds[kind].pool,
    bucket: script.bucket_of(filing, role),
  }
}

// Rows are copied a lane at a time here, which keeps them in registers.
simd fn Lanes.replay_steps(
  edit self,
  script: Script,
  plan: Plan,
  first: Size,
  end: Size,
  years: ProofOnly<Years>,
) {
  spec paid = paid_by(years.docket, first)
  proved require years.are_of(script),
    plan.is_for(script),
    first < end <= years.docket.log.cases.size
  proved require every number in first..end { paid_by(years.docket, number) == paid }
  proved require @are_at(script, plan, years, paid, first), are_present(@pools, years, first, end)
  claim @are_at(script, plan, years, paid, end)

  // Looking a step up is a chain of loads, so it's done one step early.
  var next = Step.at(script, plan, first)
  for number in first..end {
    // Before each step, every lane has the model's balances, counts and slots.
    invariant @are_at(script, plan, years, paid_by(years.docket, first), number)

    @roller.roll_ahead(number)
    step = next
    next = Step.at(script, plan, min(number + 1, end - 1))
    proof step_is_right(script, plan, years, step, number)
    spec before = self

    var bound = [nobody; width], needs_draw = true
    if step.role.is_related {
      slot = @next_slot(script)
      needs_draw = keep_eligible(@slots[slot], step.eligible, edit bound)
      proof slot_is_read(before.slots, slot, bound, step.eligible, script, years, number)
    }

    // The draw is skipped only if every lane has to follow.
    prove are_bound(bound, years, number)
      and (needs_draw or every k in 0..width { bound[k] != nobody })

    var chosen = [nobody; width]
    if step.eligible != 0 {
      kind = plan.kinds[step.kind]
      least: ProofOnly<List<Int>> = proof_only(least_loaded(years, number))
      proof pool_is_ready(@pools, script, plan, years, step.eligible, number)
      edit pool = @pools[step.pool]
      var contenders = pool.start_case(step.eligible, kind.max_charge, least)
      var winners = [u16(0); width]
      if needs_draw {
        ceiling = pool.ceiling(contenders, least)
        roll = @roller.roll_of(number)
        holders: ProofOnly<List<Int>> = proof_only(drawn_judges(years, number))
        proof draw_is_won(
          script, plan, years, number, pool, step.eligible, contenders, ceiling, roll,
        )
        drawn = plan.deck.draw(contenders, pool.offsets, ceiling, roll, edit @ticket_ends, holders)
        for k in 0..width { winners[k] = drawn[k] }
      }

      // A bound judge gets the case however far ahead they are, so anyone eligible may win it.
      if step.role.is_related {
        contenders = step.eligible
        for k in 0..width {
          winners[k] = if u16(bound[k]) == u16(nobody) { winners[k] } else { u16(bound[k]) }
        }
      }

      prove every k in 0..width {
        winners[k] == years.judge(k, number) and has_bit(contenders, winners[k])
      }

      charges = if step.role.is_misassigned { no_charges } else { kind.charges }
      pool.charge(contenders, winners, charges, proof_only((step.eligible, kind.max_charge)))
      for k in 0..width { chosen[k] = u8.wrap(winners[k]) }  // A judge is under 64.
    }

    proof case_is_charged(before.pools, @pools, script, plan, years, number)
    count_case(edit @counters, step, bound, chosen, script, number, years)
    if step.role.is_followed {
      slot = @next_slot(script)
      edit kept = @slots[slot]
      for k in 0..width { kept[k] = chosen[k] }
    }

    proof slot_is_written(before.slots, @slots, @next_use, chosen, script, years, number)
    if step.role.is_misassigned { charge_bearer(edit @pools, script, plan, number, years) }
  }
}

inline fn count_case(
  edit counters: [Counter],
  step: Step,
  bound: Judges,
  chosen: Judges,
  script: Script,
  number: Size,
  years: ProofOnly<Years>,
) {
  proved require years.are_of(script), model.has_case(years.docket, number)
  proved require years.docket.rules.judges.size <= nobody
  proved require script.roles.get(number) == step.role
  proved require step.bucket == tally.bucket_of(years.docket, number)
  proved require are_bound(bound, years, number), are_assigned(chosen, years, number)
  proved require has_counters(counters, script, years, number)
  claim has_counters(counters, script, years, number + 1)

  spec before = counters
  var counted = [nobody; width]
  for k in 0..width { counted[k] = chosen[k] }
  if step.role.is_unsure() {
    counters[script.layout.bucket_for(:set_aside)].add(bound)
    for k in 0..width {
      counted[k] = if bound[k] == nobody { chosen[k] } else { nobody }
    }
  }

  spec between = counters
  counters[step.bucket].add(counted)
  proof case_is_counted(before, between, counters, bound, counted, script, years, number)
  if step.role.is_candidate {
    count_in_groups(edit counters, counted, script, number, years)
  }
}

inline fn count_in_groups(
  edit counters: [Counter],
  winners: Judges,
  script: Script,
  number: Size,
  years: ProofOnly<Years>,
) {
  proved require years.are_of(script), model.has_case(years.docket, number)
  proved require years.docket.rules.judges.size <= nobody, are_winners(winners, years, number)
  proved require has_counters_within(counters, script, years, number, 0)
  claim has_counters(counters, script, years, number + 1)

  for by, ids in script.group_ids {
    invariant has_counters_within(counters, script, years, number, by)

    spec before = counters
    proof years.count_in_group(script, number, by)
    if ids[number] is some(group) {
      counters[script.layout.bucket_for(:group(group))].add(winners)
      proof group_is_counted(before, counters, winners, script, years, number, by, group)
    }
  }
}

// Adds a misassigned step's workload to the log's judge.
fn charge_bearer(
  edit pools: [Pool],
  script: Script,
  plan: Plan,
  number: Size,
  years: ProofOnly<Years>,
) {
  spec paid = paid_by(years.docket, number)
  proved require years.are_of(script), plan.is_for(script), model.has_case(years.docket, number)
  proved require is_misassigned_at(script, number), has_pools(pools, plan, years, paid, number)
  proved require are_present(pools, years, number, number + 1)
  claim has_pools(pools, plan, years, paid, number + 1)
  claim every id, pool in pools { pool.present == (old pools)[id].present }

  step = Step.at(script, plan, number)
  proof step_is_right(script, plan, years, step, number)
  proof years.charge(script, number)
  proof years.balances_fit(script, paid, number)
  proof years.bearer_is_right(script, 0, number)
  bearer = script.bearers.get(number) else return
  pools[step.pool].charge_all_lanes(bearer, plan.kinds[step.kind].charges[bearer])
}

// The slots are too large for the nearer caches, so each is fetched this many uses early.
const uses_ahead = 4

inline fn Lanes.next_slot(edit self, script: Script) -> Size {
  if script.slot_uses.get(@next_use + uses_ahead) is some(later) { @slots.prefetch(later) }
  @next_use += 1
  script.slot_uses[@next_use - 1]
}

// Copies the earlier judges who are eligible, and returns whether any lane is left with nobody.
inline fn keep_eligible(earlier: Judges, eligible: JudgeSet, edit bound: Judges) -> Bool {
  claim every k in 0..width {
    bound[k] == if has_bit(eligible, earlier[k] & 63) { earlier[k] & 63 } else { nobody }
  }

  claim result or every k in 0..width { bound[k] != nobody }

  var if_eligible = [nobody; 64]
  for judge in 0..64 {
    if_eligible[judge] = if (eligible >> judge) & 1 == 1 { u8(judge) } else { nobody }
  }

  for k in 0..width { bound[k] = if_eligible[earlier[k] & 63] }

  // `nobody` is the highest number, so this tests two lanes at a time.
  masks.bitmask_x64(k => max(bound[k], bound[64 + k]) == nobody) != 0
}
