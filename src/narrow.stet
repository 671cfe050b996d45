// Replays in lanes of 16 bits, which is several times as fast as in 32. It suits a court of up to
// 63 judges, if one judge's tickets and one case's charge fit in a lane.
import masks
import ./counter { Counter, Judges, nobody, width }
import ./judge_set { JudgeSet }
import ./narrow_dice { Roller }
import ./narrow_draw { Deck }
import ./pool { Pool, Row }
import ./script { Role, Script }

// What a script says, in the form that these lanes need.
pub type Plan {
  deck: Deck,
  panels: List<JudgeSet>,
  kinds: List<Kind>,
  sections: List<List<JudgeSet>>,  // by pool
  cutoff: u16,
  max_charge: u16,
}

data Kind { pool: Size, max_charge: u16, charges: [u16; 64] }

// Returns none if the court doesn't suit these lanes.
pub fn Plan.of(script: Script) -> Plan? {
  if not (0 < script.shares.size <= nobody) { return none }
  var kinds = List<Kind>(), max_charge: u16 = 0
  for kind in script.kinds {
    var narrow = Kind { pool: kind.pool, max_charge: 0, charges: [0; 64] }
    for judge, charge in kind.charges {
      narrow.charges[judge] = try u16.of(charge)
      narrow.max_charge = max(narrow.max_charge, narrow.charges[judge])
    }

    max_charge = max(max_charge, narrow.max_charge)
    kinds.push(narrow)
  }

  if Int(script.cutoff) + max_charge > u16.max_value() { return none }
  Plan {
    deck: try Deck.of(script.shares, script.plateau),
    panels: script.panels.map(panel => judge_set.of(panel)),
    kinds,
    sections: List.filled_by(script.opening_balances.size, pool => sections_of(script, pool)),
    cutoff: u16(script.cutoff),
    max_charge,
  }
}

// Groups the judges by which of the pool's types they hear.
fn sections_of(script: Script, pool: Size) -> List<JudgeSet> {
  var sections = List<JudgeSet>(), seen: JudgeSet = 0
  for case_type, group in script.layout.groups[..script.layout.groups.size - 1] {
    if script.kinds[case_type].pool != pool { continue }
    hearers = judge_set.of(group.judges)
    sections = sections.flat_map(section => [section & hearers, section & ~hearers])
    sections.push(hearers & ~seen)
    sections.retain(section => section != 0)
    seen |= hearers
  }

  sections
}

// Returns each cell's counts, for the replays that start at `first`.
pub fn replay(script: Script, plan: Plan, seed: u64, first: Size) -> List<[u32; width]> {
  groups = script.layout.groups
  var pools = List.filled_by(plan.sections.size, id => {
    Pool.new(script.opening_balances[id], plan.sections[id], plan.cutoff, plan.max_charge)
  })

  var counters =
    List.filled_by(groups.size, id => Counter.new(groups[id].judges, script.group_sizes[id]))
  var slots = List.filled(script.slot_count, [u8(0); width])
  for judge in 0..script.shares.size { slots[judge] = [u8(judge); width] }

  var desk = Desk { roller: Roller.new(seed, first), ends: [[0; width]; 64] }
  for day in script.days {
    for credit in day.credits { pools[credit.pool].add_credit(credit.judge, credit.amount) }
    present = judge_set.of(day.present)
    for edit pool in pools { pool.set_present(present) }
    replay_steps(
      script,
      plan,
      day.first_step,
      day.end_step,
      edit desk,
      edit pools,
      edit counters,
      edit slots,
    )
  }

  var cells = List<[u32; width]>()
  for edit counter in counters { counter.finish(edit cells) }
  cells
}

// The slots are too large for the nearer caches, so each is fetched this many uses early.
const uses_ahead = 4

type Desk { roller: Roller, ends: [Row; 64], next_use: Size = 0 }

data Step { role: Role, eligible: JudgeSet, kind: Size, pool: Size, group: Size }

inline fn Step.at(script: Script, plan: Plan, step: Size) -> Step {
  role = script.roles[step]
  filing = script.filings[script.filing_ids[step]]
  kind = filing.kind_for(role)
  Step {
    role,
    eligible: plan.panels[filing.panel],
    kind,
    pool: plan.kinds[kind].pool,
    group: script.group_of(filing, role),
  }
}

simd fn replay_steps(
  script: Script,
  plan: Plan,
  first_step: Size,
  end_step: Size,
  edit desk: Desk,
  edit pools: [Pool],
  edit counters: [Counter],
  edit slots: [Judges],
) {
  var next = Step.at(script, plan, first_step)
  for step in first_step..end_step {
    desk.roller.roll_ahead(step)
    Step { role, eligible, kind: kind_id, pool: pool_id, group } = next
    next = Step.at(script, plan, min(step + 1, end_step - 1))

    var bound = [nobody; width], needs_draw = true
    if role.origin is :related {
      earlier = slots[use_slot(script, slots, edit desk.next_use)]
      needs_draw = keep_eligible(earlier, eligible, edit bound)
    }

    var chosen = [nobody; width]
    if eligible != 0 {
      kind = plan.kinds[kind_id]
      edit pool = pools[pool_id]
      var candidates = pool.start_case(eligible, kind.max_charge), winners = [u16(0); width]
      if needs_draw {
        ceiling = pool.ceiling(candidates)
        roll = desk.roller.roll_of(step)
        drawn = plan.deck.draw(candidates, pool.offsets, ceiling, roll, edit desk.ends)
        for k in 0..width { winners[k] = drawn[k] }
      }

      if role.origin is :related {
        for k in 0..width {
          winners[k] = if u16(bound[k]) == u16(nobody) { winners[k] } else { u16(bound[k]) }
        }

        candidates = eligible
      }

      pool.charge(candidates, winners, kind.charges)
      for k in 0..width { chosen[k] = u8.wrap(winners[k]) }
      counters[group].add(chosen)
    }

    if role.is_followed {
      edit slot = slots[use_slot(script, slots, edit desk.next_use)]
      for k in 0..width { slot[k] = chosen[k] }
    }
  }
}

inline fn use_slot(script: Script, slots: [Judges], edit next_use: Size) -> Size {
  if script.slot_uses.get(next_use + uses_ahead) is some(later) { slots.prefetch(later) }
  next_use += 1
  script.slot_uses[next_use - 1]
}

// Copies the earlier judges who are eligible, and returns whether any lane is left with nobody.
inline fn keep_eligible(earlier: Judges, eligible: JudgeSet, edit bound: Judges) -> Bool {
  var if_eligible = [nobody; 64]
  for judge in 0..64 {
    if_eligible[judge] = if (eligible >> judge) & 1 == 1 { u8(judge) } else { nobody }
  }

  for k in 0..width { bound[k] = if_eligible[earlier[k] & 63] }
  masks.bitmask_x64(k => max(bound[k], bound[64 + k]) == nobody) != 0
}
