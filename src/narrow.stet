// Replays in lanes of 16 bits, which is several times as fast as in 32. It suits a court of up to
// 63 judges, if one judge's tickets and one case's charge fit in a lane.
import masks
import ./counter { Counter, Judges, nobody, width }
import ./judge_set { JudgeSet }
import ./narrow_dice { Roller }
import ./narrow_draw { Deck }
import ./pool { Pool, Row }
import ./script { Role, Script }

// What a script says, in the form that these lanes need.
pub type Plan {
  deck: Deck,
  panels: List<JudgeSet>,
  kinds: List<Kind>,
  sections: List<List<JudgeSet>>,  // by pool
  cutoff: u16,
  max_charge: u16,
}

data Kind { pool: Size, max_charge: u16, charges: [u16; 64] }

// Returns none if the court doesn't suit these lanes.
pub fn Plan.of(script: Script) -> Plan? {
  if not (0 < script.shares.size <= nobody) { return none }
  var kinds = List<Kind>(), max_charge: u16 = 0
  for kind in script.kinds {
    var narrow = Kind { pool: kind.pool, max_charge: 0, charges: [0; 64] }
    for judge, charge in kind.charges {
      narrow.charges[judge] = try u16.of(charge)
      narrow.max_charge = max(narrow.max_charge, narrow.charges[judge])
    }

    max_charge = max(max_charge, narrow.max_charge)
    kinds.push(narrow)
  }

  if Int(script.cutoff) + max_charge > u16.max_value() { return none }
  Plan {
    deck: try Deck.of(script.shares, script.plateau),
    panels: script.panels.map(panel => judge_set.of(panel)),
    kinds,
    sections: List.filled_by(script.opening_balances.size, pool => sections_of(script, pool)),
    cutoff: u16(script.cutoff),
    max_charge,
  }
}

// Groups the judges by which of the pool's types they hear.
fn sections_of(script: Script, pool: Size) -> List<JudgeSet> {
  var sections = List<JudgeSet>(), seen: JudgeSet = 0
  for case_type, group in script.layout.groups[..script.layout.groups.size - 1] {
    if script.kinds[case_type].pool != pool { continue }
    hearers = judge_set.of(group.judges)
    sections = sections.flat_map(section => [section & hearers, section & ~hearers])
    sections.push(hearers & ~seen)
    sections.retain(section => section != 0)
    seen |= hearers
  }

  sections
}

// Returns each cell's counts, for the replays that start at `first`.
pub fn replay(script: Script, plan: Plan, seed: u64, first: Size) -> List<[u32; width]> {
  var lanes = Lanes.new(script, plan, seed, first)
  for day in script.days {
    for credit in day.credits {
      lanes.pools[credit.pool].add_credit(credit.judge, credit.amount)
    }

    present = judge_set.of(day.present)
    for edit pool in lanes.pools { pool.set_present(present) }
    lanes.replay_steps(script, plan, day.first_step, day.end_step)
  }

  var cells = List<[u32; width]>()
  for edit counter in lanes.counters { counter.finish(edit cells) }
  cells
}

// A batch of replays, partway through the year.
type Lanes {
  roller: Roller,
  ticket_ends: [Row; 64],
  pools: List<Pool>,
  counters: List<Counter>,  // by group
  slots: List<Judges>,
  next_use: Size = 0,
}

fn Lanes.new(script: Script, plan: Plan, seed: u64, first: Size) -> Lanes {
  groups = script.layout.groups
  var slots = List.filled(script.slot_count, [u8(0); width])
  for judge in 0..script.shares.size { slots[judge] = [u8(judge); width] }

  Lanes {
    roller: Roller.new(seed, first),
    ticket_ends: [[0; width]; 64],
    pools: List.filled_by(plan.sections.size, id => {
      Pool.new(script.opening_balances[id], plan.sections[id], plan.cutoff, plan.max_charge)
    }),
    counters: List.filled_by(
      groups.size,
      id => Counter.new(groups[id].judges, script.group_sizes[id]),
    ),
    slots,
  }
}

data Step { role: Role, eligible: JudgeSet, kind: Size, pool: Size, group: Size }

inline fn Step.at(script: Script, plan: Plan, number: Size) -> Step {
  role = script.roles[number]
  filing = script.filings[script.filing_ids[number]]
  kind = filing.kind_for(role)
  Step {
    role,
    eligible: plan.panels[filing.panel],
    kind,
    pool: plan.kinds[kind].pool,
    group: script.group_of(filing, role),
  }
}

// Rows are copied a lane at a time here, which keeps them in registers.
simd fn Lanes.replay_steps(edit self, script: Script, plan: Plan, first: Size, end: Size) {
  // Looking a step up is a chain of loads, so it's done one step early.
  var next = Step.at(script, plan, first)
  for number in first..end {
    @roller.roll_ahead(number)
    step = next
    next = Step.at(script, plan, min(number + 1, end - 1))

    var bound = [nobody; width], needs_draw = true
    if step.role.origin is :related {
      slot = @next_slot(script)
      needs_draw = keep_eligible(@slots[slot], step.eligible, edit bound)
    }

    var chosen = [nobody; width]
    if step.eligible != 0 {
      kind = plan.kinds[step.kind]
      edit pool = @pools[step.pool]
      var candidates = pool.start_case(step.eligible, kind.max_charge, proof_only([]))
      var winners = [u16(0); width]
      if needs_draw {
        ceiling = pool.ceiling(candidates, proof_only([]))
        roll = @roller.roll_of(number)
        drawn =
          plan.deck.draw(candidates, pool.offsets, ceiling, roll, edit @ticket_ends, proof_only([]))
        for k in 0..width { winners[k] = drawn[k] }
      }

      // A bound judge gets the case however far ahead they are.
      if step.role.origin is :related {
        candidates = step.eligible
        for k in 0..width {
          winners[k] = if u16(bound[k]) == u16(nobody) { winners[k] } else { u16(bound[k]) }
        }
      }

      pool.charge(candidates, winners, kind.charges, proof_only((step.eligible, kind.max_charge)))
      for k in 0..width { chosen[k] = u8.wrap(winners[k]) }  // A judge is under 64.
      @counters[step.group].add(chosen)
    }

    if step.role.is_followed {
      slot = @next_slot(script)
      edit kept = @slots[slot]
      for k in 0..width { kept[k] = chosen[k] }
    }
  }
}

// The slots are too large for the nearer caches, so each is fetched this many uses early.
const uses_ahead = 4

inline fn Lanes.next_slot(edit self, script: Script) -> Size {
  if script.slot_uses.get(@next_use + uses_ahead) is some(later) { @slots.prefetch(later) }
  @next_use += 1
  script.slot_uses[@next_use - 1]
}

// Copies the earlier judges who are eligible, and returns whether any lane is left with nobody.
inline fn keep_eligible(earlier: Judges, eligible: JudgeSet, edit bound: Judges) -> Bool {
  var if_eligible = [nobody; 64]
  for judge in 0..64 {
    if_eligible[judge] = if (eligible >> judge) & 1 == 1 { u8(judge) } else { nobody }
  }

  for k in 0..width { bound[k] = if_eligible[earlier[k] & 63] }

  // `nobody` is the highest number, so this tests two lanes at a time.
  masks.bitmask_x64(k => max(bound[k], bound[64 + k]) == nobody) != 0
}
