// One pool's balances in 128 lanes. A balance needs 32 bits, but a draw only depends on how far
// apart the lowest ones are. So each is kept as a base plus a 16-bit *offset*, and a draw reads
// only the offsets.
//
// Judges whose balances are near each other form a *tier*, and share a base. A tier is so far
// behind the next that if one of its judges is eligible, nobody in a later tier holds a ticket. As
// the offsets grow, the tiers are formed again before that could stop being true. While the
// balances are too spread out to form tiers, the offsets are worked out for each case.
//
// A *bench* is the judges of a tier who hear the same types. Most panels are one or more whole
// benches, so each bench's lowest offset is kept.
part proofs/pool

import ./counter { width }
import ./judge_set { JudgeSet, Member, first, pop_first, start_of }

pub type Row = [u16; width]

pub type Pool {
  pub readonly offsets: List<Row>,  // by judge
  bases: List<[u32; width]>,
  pub readonly sections: List<JudgeSet>,  // the judges who hear the same types
  pub readonly present: JudgeSet = 0,
  pub readonly cutoff: u16,
  min_room: Int,
  tiers: List<Tier> = [],  // none if they have to be formed
  cases_until_retry: Int = 0,
  room: Int = -1,  // how much any offset can grow before the tiers have to be looked at
  bench_of: [JudgeSet; 64] = [0; 64],
  later_tiers: [JudgeSet; 64] = [0; 64],
  bench_lows: List<Row>,  // by the bench's first judge
  pub readonly max_charge: ProofOnly<u16>,
  places: ProofOnly<List<Place>> = proof_only([]),  // by judge, while there are tiers
}

// No offset in the tier may pass `limit`.
data Tier { judges: JudgeSet, limit: Int }

// The least and the most that a balance is in any lane.
data Extent { judge: Member, low: Int, high: Int }

// These trade the cost of forming tiers against the gain from them.
const usual_min_room = 4096
const cases_between_tries = 128

// A judge holds no ticket if their lead is `cutoff` or more. No case may add over `max_charge`.
pub fn Pool.new(
  opening_balances: [u32],
  take sections: List<JudgeSet>,
  cutoff: u16,
  max_charge: u16,
) -> Pool {
  require Int(cutoff) + max_charge <= u16.max_value()
  proved require cutoff >= 1 and are_apart(sections)
  claim result.is_idle() and result.sections == sections
  claim result.cutoff == cutoff and result.max_charge == max_charge
  claim every judge, opening in opening_balances {
    every k in 0..width { result.balance(judge, k) == opening }
  }

  zeros = List.filled(opening_balances.size, [u16(0); width])
  Pool {
    offsets: zeros,
    bases: opening_balances.map(opening => [opening; width]),
    sections,
    cutoff,
    min_room: max(usual_min_room, max_charge),
    bench_lows: zeros,
    max_charge: proof_only(max_charge),
  }
}

// Says which judges aren't on leave.
pub fn Pool.set_present(edit self, present: JudgeSet) {
  proved require @is_idle()
  claim @is_idle() and @is_like(old self) and @has_balances_of(old self)
  claim every judge in 0..64 {
    has_bit(@present, judge) == (has_bit(present, judge) and is_in_any(@sections, judge))
  }

  var members: JudgeSet = 0
  for at, section in @sections {
    invariant every judge in 0..64 {
      has_bit(members, judge) == (has_bit(present, judge) and is_in_any(@sections[..at], judge))
    }

    members |= section & present
  }

  if members != @present {
    (@present, @tiers, @room, @cases_until_retry) = (members, [], -1, 0)
  }
}

pub fn Pool.add_credit(edit self, judge: Size, amount: u32) {
  proved require @is_idle()
  claim @is_idle() and @is_like(old self)
  claim every other in 0..64 {
    every k in 0..width {
      @balance(other, k)
        == (old self).balance(other, k) + if other == judge { Int(amount) } else { 0 }
    }
  }

  for edit base in @bases[judge] { base += amount }
  if (@present >> judge) & 1 == 1 { (@tiers, @room, @cases_until_retry) = ([], -1, 0) }
}

// Adds a case to one judge's balance in every lane. A credit would too, but this keeps the tiers.
pub simd fn Pool.charge_all_lanes(edit self, judge: Member, amount: u16) {
  proved require @is_idle() and @fits(), amount <= @max_charge
  claim @is_idle() and @is_like(old self) and @present == old @present
  claim every other in 0..64 {
    every k in 0..width {
      @balance(other, k)
        == (old self).balance(other, k) + if other == judge { Int(amount) } else { 0 }
    }
  }

  alone = u64(1) << judge
  if alone & @present == 0 { return @add_credit(judge, amount) }
  _ = @start_case(alone, amount, proof_only(range_list(0, width).map(_ => Int(judge))))
  @charge(alone, [u16(judge); width], [amount; 64], proof_only((alone, amount)))
}

// Starts a case that adds no more than `max_charge`, and returns its *contenders*, who are those of
// the eligible who might hold a ticket. Their offsets then give their leads, as far as the cutoff.
// Only proofs look at `least`, which has each lane's least loaded judge.
pub inline fn Pool.start_case(
  edit self,
  eligible: JudgeSet,
  max_charge: u16,
  least: ProofOnly<List<Int>>,
) -> JudgeSet {
  proved require @is_idle() and @fits(), max_charge <= @max_charge
  proved require is_within(eligible, @present), @are_least(eligible, least)
  claim @is_open(eligible, max_charge) and @is_like(old self) and @present == old @present
  claim @has_balances_of(old self) and @gives_leads(eligible, result, least)

  if @room < max_charge { @make_room(eligible, max_charge, least) }
  spec roomy = self
  @room -= max_charge
  contenders = @contenders_of(eligible)
  proof if not @tiers.is_empty() { tiers_give_leads(roomy, eligible, contenders, least) }
  contenders
}

inline fn Pool.contenders_of(self, eligible: JudgeSet) -> JudgeSet {
  proved require have_benches(@present, @bench_of, @later_tiers), is_within(eligible, @present)
  claim are_contenders(eligible, result, @later_tiers)

  if @bench_of[first(eligible)] == eligible { return eligible }

  var contenders = eligible, rest = eligible
  while rest != 0 {
    invariant is_within(rest, eligible)
    invariant every judge in 0..64 {
      if has_bit(contenders, judge) {
        has_bit(eligible, judge) and not is_behind(eligible & ~rest, @later_tiers, judge)
      } else {
        not has_bit(eligible, judge) or is_behind(eligible, @later_tiers, judge)
      }
    }

    judge = first(rest)
    contenders &= ~@later_tiers[judge]
    rest &= ~@bench_of[judge]
  }

  contenders
}

// Returns the offset at which a contender holds no ticket.
pub inline fn Pool.ceiling(self, contenders: JudgeSet, least: ProofOnly<List<Int>>) -> Row {
  proved require @is_seated(),
    is_within(contenders, @present),
    @are_lowest_offsets(contenders, least)
  claim every k in 0..width { result[k] == offset_of(@offsets, least[k], k) + @cutoff }

  var lowest = [u16.max_value(); width], rest = contenders
  if @bench_of[first(contenders)] == contenders {
    low = @bench_lows[first(contenders)]
    for k in 0..width { lowest[k] = low[k] }
    rest = 0
  }

  while rest != 0 {
    invariant is_within(rest, contenders) and are_lowest(lowest, contenders & ~rest, @offsets)
    invariant every judge in 0..64 {
      if has_bit(rest, judge) and is_within(@bench_of[judge], contenders) {
        is_within(@bench_of[judge], rest)
      }
    }

    judge = first(rest)
    bench = @bench_of[judge]
    spec (before, done) = (lowest, contenders & ~rest)
    if bench & ~contenders == 0 {
      prove start_of(bench) == judge
      lower(edit lowest, @bench_lows[judge])
      rest &= ~bench
      proof lows_join(before, done, @bench_lows[judge], bench, lowest, contenders & ~rest, @offsets)
    } else {
      lower(edit lowest, @offsets[pop_first(edit rest)])
    }
  }

  cutoff = @cutoff
  for k in 0..width { lowest[k] = lowest[k] +% cutoff }  // A tier's limit leaves room for it.
  lowest
}

// Ends the case. Each lane's winner is one of `contenders`.
pub inline fn Pool.charge(
  edit self,
  contenders: JudgeSet,
  winners: Row,
  charges: [u16; 64],
  case: ProofOnly<(JudgeSet, u16)>,
) {
  proved require @is_open(case.0, case.1),
    is_within(contenders, case.0),
    is_within(case.0, @present)
  proved require every k in 0..width { has_bit(contenders, winners[k]) }
  proved require every charge in charges { charge <= case.1 }
  claim @is_idle() and @is_like(old self) and @present == old @present
  claim every judge in 0..64 {
    every k in 0..width {
      @balance(judge, k)
        == (old self).balance(judge, k) + if winners[k] == judge { Int(charges[judge]) } else { 0 }
    }
  }

  var rest = contenders
  while rest != 0 {
    invariant is_within(rest, contenders)
      and have_lows(@present, 0, @bench_of, @bench_lows, @offsets)
    invariant every judge in 0..64 {
      every other in 0..64 {
        if has_bit(rest, judge) and has_bit(@bench_of[judge] & contenders, other) {
          has_bit(rest, other)
        }
      }
    }

    invariant are_charged(old @offsets, @offsets, contenders & ~rest, winners, charges)

    member = first(rest)
    bench = @bench_of[member]
    rest &= ~bench
    spec before = self
    @charge_bench(bench, winners, charges)
    proof low_is_renewed(
      @present, bench, member, @bench_of, @later_tiers, before.bench_lows, @bench_lows, @offsets,
    )
  }

  prove every judge in 0..64 {
    every k in 0..width {
      offset_of(@offsets, judge, k)
        == offset_of(old @offsets, judge, k)
          + if winners[k] == judge { Int(charges[judge]) } else { 0 }
    }
  }
}

inline fn Pool.charge_bench(edit self, bench: JudgeSet, winners: Row, charges: [u16; 64]) {
  claim are_charged(old @offsets, @offsets, bench, winners, charges)
  claim keep_others(old @offsets, @offsets, bench)
  claim has_new_low(old @bench_lows, @bench_lows, bench, @offsets)

  var rest = bench, lowest = [u16.max_value(); width]
  edit low = @bench_lows[first(bench)]
  proof none_are_lowest(lowest, bench & ~rest, @offsets)
  while rest != 0 {
    invariant is_within(rest, bench) and are_lowest(lowest, bench & ~rest, @offsets)
    invariant are_charged(old @offsets, @offsets, bench & ~rest, winners, charges)

    spec (before, done, old_offsets) = (lowest, bench & ~rest, @offsets)
    judge = pop_first(edit rest)
    (id, charge) = (u16(judge), charges[judge])
    edit offsets = @offsets[judge]
    for k in 0..width {
      // `start_case` has made room for the sum.
      offset = if winners[k] == id { offsets[k] +% charge } else { offsets[k] }
      offsets[k] = offset
      lowest[k] = min(lowest[k], offset)
    }

    prove every k in 0..width {
      offset = offset_of(old_offsets, judge, k)
      offset_of(@offsets, judge, k)
        == if winners[k] == judge { (offset + charge) % 65_536 } else { offset }
    }

    proof one_more_low(before, done, judge, lowest, bench & ~rest, @offsets)
  }

  for k in 0..width { low[k] = lowest[k] }
  prove low == lowest
}

inline fn lower(edit lowest: Row, row: Row) {
  claim every k in 0..width { lowest[k] == min((old lowest)[k], row[k]) }

  for k in 0..width { lowest[k] = min(lowest[k], row[k]) }
}

fn Pool.make_room(edit self, eligible: JudgeSet, max_charge: u16, least: ProofOnly<List<Int>>) {
  proved require @is_idle() and @fits(), max_charge <= @max_charge
  proved require is_within(eligible, @present), @are_least(eligible, least)
  proved require @room < max_charge
  claim @is_sound() and @is_seated() and @is_like(old self) and @present == old @present
  claim @has_balances_of(old self)
  claim if @tiers.is_empty() {
    @is_untiered() and @room == max_charge - 1 and @are_measured(eligible, least)
  } else {
    @is_tiered(@room) and @room >= max_charge
  }

  if eligible & ~@present != 0 { panic("an eligible judge is present, and hears the pool") }
  if @cases_until_retry == 0 {
    @room = if @tiers.is_empty() { -1 } else { @room_left() }
    if @room < @min_room { @form_tiers() }
    if not @tiers.is_empty() { return }
    @cases_until_retry = cases_between_tries
  }

  @cases_until_retry -= 1
  @measure_from_lowest(eligible, least)
  @room = max_charge - 1
}

simd fn Pool.room_left(self) -> Int {
  proved require @is_tiered(@room)
  claim have_room(@present, @places, @bases, @offsets, result)

  var room = Int.max_value()
  for at, tier in @tiers {
    invariant every i in 0..at {
      every judge in 0..64 {
        every k in 0..width {
          if has_bit(@tiers[i].judges, judge) {
            offset_of(@offsets, judge, k) + room <= @tiers[i].limit
          }
        }
      }
    }

    room = min(room, tier.limit - @highest_offset(tier.judges))
  }

  room
}

inline fn Pool.highest_offset(self, judges: JudgeSet) -> u16 {
  claim every judge in 0..64 {
    every k in 0..width {
      if has_bit(judges, judge) { offset_of(@offsets, judge, k) <= result }
    }
  }

  var highest = [u16(0); width], rest = judges, most: u16 = 0
  while rest != 0 {
    invariant every judge in 0..64 {
      every k in 0..width {
        if has_bit(judges, judge) and not has_bit(rest, judge) {
          offset_of(@offsets, judge, k) <= highest[k]
        }
      }
    }

    offsets = @offsets[pop_first(edit rest)]
    for k in 0..width { highest[k] = max(highest[k], offsets[k]) }
  }

  for k in 0..width { most = max(most, highest[k]) }
  most
}

// Leaves no tiers if one would be too wide.
fn Pool.form_tiers(edit self) {
  proved require @is_sound() and @fits() and @present != 0 and @cases_until_retry == 0
  claim @is_seated() and @has_balances_of(old self)
  claim if @tiers.is_empty() { @is_untiered() } else { @is_tiered(@room) and @room >= @min_room }

  extents = @sorted_extents()
  @tiers.clear()
  @room = Int.max_value()
  @places = proof_only(range_list(0, 64).map(_ => Place { tier: 0, base: 0, limit: 0 }))
  var start = 0, later = @present
  while start < extents.size {
    invariant @has_balances_of(old self) and are_from(extents, start, later)
    invariant @has_tiers_for(@present & ~later, @room)
    invariant are_ahead(
      @present & ~later,
      later,
      @places,
      @later_tiers,
      @cutoff,
      low_at(extents, start),
    )

    base = extents[start].low
    (judges, high) = @next_tier(extents, edit start)
    span = if extents.get(start) is some(next) { next.low - base } else { Int.max_value() }
    limit = min(span, u16.max_value()) - @cutoff
    @room = min(@room, limit - (high - base))
    if @room < @min_room {
      @tiers.clear()
      return @seat(@present, 0)
    }

    later &= ~judges
    prove @are_between(judges, base, high)
    @add_tier(Tier { judges, limit }, u32(base), later, proof_only(low_at(extents, start)))
  }

  prove later == 0
}

fn Pool.sorted_extents(self) -> List<Extent> {
  proved require @fits()
  claim are_from(result, 0, @present) and @are_extents(result)
  claim every j in 0..result.size {
    every i in 0..j {
      result[i].low <= result[j].low and result[i].judge != result[j].judge
    }
  }

  var extents = List<Extent>(), rest = @present
  while rest != 0 {
    invariant is_within(rest, @present)
      and are_from(extents, 0, @present & ~rest)
      and @are_extents(extents)
    invariant every j in 0..extents.size {
      every i in 0..j { extents[i].judge != extents[j].judge }
    }

    extents.push(@extent_of(pop_first(edit rest)))
  }

  extents.sort_by(extent => extent.low)
  extents
}

// Moves past the judges who are near the one at `start`, and returns them and their highest
// balance.
inline fn Pool.next_tier(self, extents: [Extent], edit start: Int) -> (JudgeSet, Int) {
  claim old start <= start <= extents.size
  claim every i in old start..start {
    has_bit(result.0, extents[i].judge) and extents[i].high <= result.1
  }

  claim every judge in 0..64 {
    if has_bit(result.0, judge) {
      any i in old start..start { extents[i].judge == judge }
    }
  }

  claim result.1 >= extents[old start].low

  var judges: JudgeSet = 0, high = extents[start].low
  while extents.get(start) is some(next) and next.low <= high + @cutoff + 3 * @min_room {
    judges |= u64(1) << next.judge
    high = max(high, next.high)
    start += 1
  }

  (judges, high)
}

// The tiers after this one will have the judges in `later`, and no balance under `next_base`.
fn Pool.add_tier(edit self, tier: Tier, base: u32, later: JudgeSet, next_base: ProofOnly<Int>) {
  spec done = (old @present) & ~later & ~tier.judges
  proved require @is_sound() and @fits() and @room >= 0 and tier.judges & later == 0
  proved require is_within(tier.judges, @present),
    @are_between(tier.judges, base, base + tier.limit - @room)
  proved require 0 <= tier.limit,
    tier.limit + @cutoff <= u16.max_value(),
    base + tier.limit + @cutoff <= next_base
  proved require @has_tiers_for(done, @room)
  proved require are_ahead(done, later | tier.judges, @places, @later_tiers, @cutoff, base)
  claim @has_balances_of(old self) and @has_tiers_for(@present & ~later, @room)
  claim are_ahead(@present & ~later, later, @places, @later_tiers, @cutoff, next_base)

  spec before = self
  var rest = tier.judges
  while rest != 0 {
    invariant is_within(rest, tier.judges) and @has_balances_of(old self)
    invariant keep_others(old @offsets, @offsets, tier.judges)
    invariant every judge in 0..64 {
      every k in 0..width {
        base_of(@bases, judge, k)
          == if has_bit(tier.judges, judge) and not has_bit(rest, judge) {
            Int(base)
          } else {
            base_of(old @bases, judge, k)
          }
      }
    }

    @move_base(pop_first(edit rest), base)
  }

  @seat(tier.judges, later)
  @places = proof_only(
    with_tier(@places, tier.judges, Place { tier: @tiers.size, base, limit: tier.limit })
  )
  @tiers.push(tier)
  proof one_more_tier(before, self, tier, base, later, next_base)
}

// Divides a tier into benches.
fn Pool.seat(edit self, tier: JudgeSet, later: JudgeSet) {
  proved require are_apart(@sections), tier & later == 0
  proved require every judge in 0..64 {
    if has_bit(tier, judge) { is_in_any(@sections, judge) }
  }

  claim have_benches(tier, @bench_of, @later_tiers)
    and have_lows(tier, 0, @bench_of, @bench_lows, @offsets)
  claim keep_others(old @bench_lows, @bench_lows, tier)
  claim every judge in 0..64 {
    if has_bit(tier, judge) {
      @later_tiers[judge] == later
    } else {
      @later_tiers[judge] == (old @later_tiers)[judge]
        and @bench_of[judge] == (old @bench_of)[judge]
    }
  }

  for i in 0..@sections.size {
    invariant every done in 0..i {
      every judge in 0..64 {
        if has_bit(@sections[done], judge) and has_bit(tier, judge) {
          @bench_of[judge] == @sections[done] & tier
            and @later_tiers[judge] == later
            and has_low(@bench_lows, @sections[done] & tier, @offsets)
        }
      }
    }

    bench = @sections[i] & tier
    if bench == 0 { continue }
    @set_bench(bench, later)
    @find_low(bench)
  }
}

inline fn Pool.set_bench(edit self, bench: JudgeSet, later: JudgeSet) {
  claim every judge in 0..64 {
    @bench_of[judge] == (if has_bit(bench, judge) { bench } else { (old @bench_of)[judge] })
      and @later_tiers[judge]
        == if has_bit(bench, judge) { later } else { (old @later_tiers)[judge] }
  }

  var rest = bench
  while rest != 0 {
    invariant is_within(rest, bench)
    invariant every judge in 0..64 {
      is_done = has_bit(bench, judge) and not has_bit(rest, judge)
      @bench_of[judge] == (if is_done { bench } else { (old @bench_of)[judge] })
        and @later_tiers[judge] == if is_done { later } else { (old @later_tiers)[judge] }
    }

    judge = pop_first(edit rest)
    (@bench_of[judge], @later_tiers[judge]) = (bench, later)
  }
}

simd fn Pool.find_low(edit self, bench: JudgeSet) {
  claim has_new_low(old @bench_lows, @bench_lows, bench, @offsets)

  var lowest = [u16.max_value(); width], rest = bench
  proof none_are_lowest(lowest, bench & ~rest, @offsets)
  while rest != 0 {
    invariant is_within(rest, bench) and are_lowest(lowest, bench & ~rest, @offsets)

    spec (before, done) = (lowest, bench & ~rest)
    judge = pop_first(edit rest)
    lower(edit lowest, @offsets[judge])
    proof one_more_low(before, done, judge, lowest, bench & ~rest, @offsets)
  }

  @bench_lows[first(bench)] = lowest
}

// It's proved that every balance fits.
inline fn balance(base: u32, offset: u16) -> u32 { base +% u32(offset) }

simd fn Pool.extent_of(self, judge: Member) -> Extent {
  proved require @fits() and has_bit(@present, judge)
  claim result.judge == judge and @is_extent(result)

  var low = u32.max_value(), high: u32 = 0
  bases = @bases[judge]
  offsets = @offsets[judge]
  for k in 0..width {
    low = min(low, balance(bases[k], offsets[k]))
    high = max(high, balance(bases[k], offsets[k]))
  }

  Extent { judge, low, high }
}

// The judge's balance is within 16 bits above `base` in every lane.
simd fn Pool.move_base(edit self, judge: Member, base: u32) {
  proved require every k in 0..width {
    base <= @balance(judge, k) <= min(base + u16.max_value(), u32.max_value())
  }

  claim @has_balances_of(old self)
  claim @offsets.size == old @offsets.size and every other in 0..@offsets.size {
    other == judge or @offsets[other] == (old @offsets)[other]
  }

  claim every other in 0..64 {
    every k in 0..width {
      base_of(@bases, other, k)
        == if other == judge { Int(base) } else { base_of(old @bases, other, k) }
    }
  }

  edit bases = @bases[judge]
  edit offsets = @offsets[judge]
  for k in 0..width {
    offsets[k] = u16.wrap(balance(bases[k], offsets[k]) -% base)
    bases[k] = base
  }
}

// Makes each eligible judge's offset their lead, or the cutoff if that's less.
simd fn Pool.measure_from_lowest(edit self, eligible: JudgeSet, least: ProofOnly<List<Int>>) {
  proved require @fits() and @is_seated(),
    is_within(eligible, @present),
    @are_least(eligible, least)
  claim @is_seated() and @has_balances_of(old self) and @are_measured(eligible, least)

  lowest = @lowest_balances(eligible, least)
  var rest = eligible
  while rest != 0 {
    invariant is_within(rest, eligible) and @has_balances_of(old self)
    invariant every judge in 0..64 {
      every k in 0..width {
        if has_bit(eligible, judge) and not has_bit(rest, judge) {
          offset_of(@offsets, judge, k) == min((old self).balance(judge, k) - lowest[k], @cutoff)
        }
      }
    }

    @measure(pop_first(edit rest), lowest)
  }

  proof lows_go_stale(@present, eligible, @bench_of, @bench_lows, old @offsets, @offsets)
  rest = eligible
  while rest != 0 {
    member = first(rest)
    bench = @bench_of[member]
    spec old_lows = @bench_lows
    @find_low(bench)
    proof low_is_renewed(
      @present, rest, member, @bench_of, @later_tiers, old_lows, @bench_lows, @offsets,
    )
    rest &= ~bench
  }
}

inline fn Pool.lowest_balances(
  self,
  eligible: JudgeSet,
  least: ProofOnly<List<Int>>,
) -> [u32; width] {
  proved require @fits(), is_within(eligible, @present), @are_least(eligible, least)
  claim every k in 0..width { result[k] == @balance(least[k], k) }

  var lowest = [u32.max_value(); width], rest = eligible
  while rest != 0 {
    invariant is_within(rest, eligible)
    invariant every k in 0..width {
      lowest[k] >= @balance(least[k], k)
        and (has_bit(rest, least[k]) or lowest[k] == @balance(least[k], k))
    }

    judge = pop_first(edit rest)
    bases = @bases[judge]
    offsets = @offsets[judge]
    for k in 0..width { lowest[k] = min(lowest[k], balance(bases[k], offsets[k])) }
  }

  lowest
}

inline fn Pool.measure(edit self, judge: Member, lowest: [u32; width]) {
  proved require every k in 0..width { lowest[k] <= @balance(judge, k) <= u32.max_value() }
  claim @has_balances_of(old self)
  claim @offsets.size == old @offsets.size and every other in 0..@offsets.size {
    other == judge or @offsets[other] == (old @offsets)[other]
  }

  claim every k in 0..width {
    offset_of(@offsets, judge, k) == min((old self).balance(judge, k) - lowest[k], @cutoff)
  }

  cutoff = u32(@cutoff)
  edit bases = @bases[judge]
  edit offsets = @offsets[judge]
  for k in 0..width {
    whole = balance(bases[k], offsets[k])
    lead = min(whole -% lowest[k], cutoff)
    (bases[k], offsets[k]) = (whole -% lead, u16.wrap(lead))
  }
}
