// One pool's balances in 128 lanes. A balance needs 32 bits, but a draw only depends on how far
// apart the lowest ones are. So each is kept as a base plus a 16-bit *offset*, and a draw reads
// only the offsets.
//
// Judges whose balances are near each other form a *tier*, and share a base. A tier is so far
// behind the next that if one of its judges is eligible, nobody in a later tier holds a ticket. As
// the offsets grow, the tiers are formed again before that could stop being true. While the
// balances are too spread out to form tiers, the offsets are worked out for each case.
//
// A *bench* is the judges of a tier who hear the same types. Most panels are one or more whole
// benches, so each bench's lowest offset is kept.
import ./counter { width }
import ./judge_set { JudgeSet, Member, first, for_each, pop_first }

pub type Row = [u16; width]

pub type Pool {
  pub readonly offsets: List<Row>,  // by judge
  bases: List<[u32; width]>,
  sections: List<JudgeSet>,  // the judges who hear the same types
  present: JudgeSet = 0,
  cutoff: u16,
  min_room: Int,
  tiers: List<Tier> = [],  // none if they have to be formed
  cases_until_retry: Int = 0,
  room: Int = -1,  // how much any offset can grow before the tiers have to be looked at
  bench_of: [JudgeSet; 64] = [0; 64],
  later_tiers: [JudgeSet; 64] = [0; 64],
  bench_lows: List<Row>,  // by the bench's first judge
}

// No offset in the tier may pass `limit`.
data Tier { judges: JudgeSet, limit: Int }

// The least and the most that a balance is in any lane.
data Extent { judge: Member, low: Int, high: Int }

// These trade the cost of forming tiers against the gain from them.
const usual_min_room = 4096
const cases_between_tries = 128

// A judge holds no ticket if their lead is `cutoff` or more. No case may add over `max_charge`.
pub fn Pool.new(
  opening_balances: [u32],
  take sections: List<JudgeSet>,
  cutoff: u16,
  max_charge: u16,
) -> Pool {
  require Int(cutoff) + max_charge <= u16.max_value()

  zeros = List.filled(opening_balances.size, [u16(0); width])
  Pool {
    offsets: zeros,
    bases: opening_balances.map(balance => [balance; width]),
    sections,
    cutoff,
    min_room: max(usual_min_room, max_charge),
    bench_lows: zeros,
  }
}

// Says which judges aren't on leave.
pub fn Pool.set_present(edit self, present: JudgeSet) {
  var members: JudgeSet = 0
  for section in @sections { members |= section & present }
  if members != @present {
    (@present, @tiers, @room, @cases_until_retry) = (members, [], -1, 0)
  }
}

pub fn Pool.add_credit(edit self, judge: Size, amount: u32) {
  for edit base in @bases[judge] { base += amount }
  (@tiers, @room, @cases_until_retry) = ([], -1, 0)
}

// Starts a case that adds no more than `max_charge`, and returns those of the eligible who might
// hold a ticket. Their offsets then give their leads, as far as the cutoff.
pub inline fn Pool.start_case(edit self, eligible: JudgeSet, max_charge: u16) -> JudgeSet {
  if @room < max_charge { @make_room(eligible, max_charge) }
  @room -= max_charge

  if @bench_of[first(eligible)] == eligible { return eligible }

  var contenders = eligible, rest = eligible
  while rest != 0 {
    judge = first(rest)
    contenders &= ~@later_tiers[judge]
    rest &= ~@bench_of[judge]
  }

  contenders
}

// Returns the offset at which a contender holds no ticket.
pub inline fn Pool.ceiling(self, contenders: JudgeSet) -> Row {
  var lowest = [u16.max_value(); width], rest = contenders
  if @bench_of[first(contenders)] == contenders {
    low = @bench_lows[first(contenders)]
    for k in 0..width { lowest[k] = low[k] }
    rest = 0
  }

  while rest != 0 {
    judge = first(rest)
    bench = @bench_of[judge]
    if bench & ~contenders == 0 {
      lower(edit lowest, @bench_lows[judge])
      rest &= ~bench
    } else {
      lower(edit lowest, @offsets[pop_first(edit rest)])
    }
  }

  cutoff = @cutoff
  for k in 0..width { lowest[k] = lowest[k] +% cutoff }  // A tier's limit leaves room for it.
  lowest
}

// Ends the case. Each lane's winner is one of `candidates`.
pub inline fn Pool.charge(edit self, candidates: JudgeSet, winners: Row, charges: [u16; 64]) {
  var rest = candidates
  while rest != 0 {
    var bench = @bench_of[first(rest)], lowest = [u16.max_value(); width]
    rest &= ~bench
    edit low = @bench_lows[first(bench)]
    while bench != 0 {
      judge = pop_first(edit bench)
      (id, charge) = (u16(judge), charges[judge])
      edit offsets = @offsets[judge]
      for k in 0..width {
        // `start_case` has made room for the sum.
        offset = if winners[k] == id { offsets[k] +% charge } else { offsets[k] }
        offsets[k] = offset
        lowest[k] = min(lowest[k], offset)
      }
    }

    for k in 0..width { low[k] = lowest[k] }
  }
}

inline fn lower(edit lowest: Row, row: Row) {
  for k in 0..width { lowest[k] = min(lowest[k], row[k]) }
}

fn Pool.make_room(edit self, eligible: JudgeSet, max_charge: u16) {
  if eligible & ~@present != 0 { panic("an eligible judge is present, and hears the pool") }
  if @cases_until_retry == 0 {
    @room = if @tiers.is_empty() { -1 } else { @room_left() }
    if @room < @min_room { @form_tiers() }
    if not @tiers.is_empty() { return }
    @cases_until_retry = cases_between_tries
  }

  @cases_until_retry -= 1
  @measure_from_lowest(eligible)
  @room = max_charge - 1
}

simd fn Pool.room_left(self) -> Int {
  var room = Int.max_value()
  for tier in @tiers {
    var highest = [u16(0); width], rest = tier.judges, most: u16 = 0
    while rest != 0 {
      offsets = @offsets[pop_first(edit rest)]
      for k in 0..width { highest[k] = max(highest[k], offsets[k]) }
    }

    for k in 0..width { most = max(most, highest[k]) }
    room = min(room, tier.limit - most)
  }

  room
}

// Leaves no tiers if one would be too wide.
fn Pool.form_tiers(edit self) {
  var extents = List<Extent>()
  for_each(@present, judge => extents.push(@extent_of(judge)))
  extents.sort_by(extent => extent.low)

  @tiers.clear()
  @room = Int.max_value()
  var start = 0, later = @present
  while start < extents.size {
    base = extents[start].low
    var judges: JudgeSet = 0, high = base
    while extents.get(start) is some(next) and next.low <= high + @cutoff + 3 * @min_room {
      judges |= u64(1) << next.judge
      high = max(high, next.high)
      start += 1
    }

    span = if extents.get(start) is some(next) { next.low - base } else { Int.max_value() }
    limit = min(span, u16.max_value()) - @cutoff
    @room = min(@room, limit - (high - base))
    if @room < @min_room {
      @tiers.clear()
      return @seat(@present, 0)
    }

    later &= ~judges
    for_each(judges, judge => @move_base(judge, u32(base)))
    @seat(judges, later)
    @tiers.push(Tier { judges, limit })
  }
}

// Divides a tier into benches.
fn Pool.seat(edit self, tier: JudgeSet, later: JudgeSet) {
  for i in 0..@sections.size {
    bench = @sections[i] & tier
    if bench == 0 { continue }
    for_each(bench, judge => { (@bench_of[judge], @later_tiers[judge]) = (bench, later) })
    @find_low(bench)
  }
}

simd fn Pool.find_low(edit self, bench: JudgeSet) {
  var lowest = [u16.max_value(); width], rest = bench
  while rest != 0 { lower(edit lowest, @offsets[pop_first(edit rest)]) }
  @bench_lows[first(bench)] = lowest
}

// `Script.of` has checked that every balance fits.
inline fn balance(base: u32, offset: u16) -> u32 { base +% u32(offset) }

simd fn Pool.extent_of(self, judge: Member) -> Extent {
  var low = u32.max_value(), high: u32 = 0
  bases = @bases[judge]
  offsets = @offsets[judge]
  for k in 0..width {
    low = min(low, balance(bases[k], offsets[k]))
    high = max(high, balance(bases[k], offsets[k]))
  }

  Extent { judge, low, high }
}

// The judge's balance is within 16 bits above `base` in every lane.
simd fn Pool.move_base(edit self, judge: Member, base: u32) {
  edit bases = @bases[judge]
  edit offsets = @offsets[judge]
  for k in 0..width {
    offsets[k] = u16.wrap(balance(bases[k], offsets[k]) -% base)
    bases[k] = base
  }
}

// Makes each eligible judge's offset their lead, or the cutoff if that's less.
simd fn Pool.measure_from_lowest(edit self, eligible: JudgeSet) {
  var lowest = [u32.max_value(); width], rest = eligible
  while rest != 0 {
    judge = pop_first(edit rest)
    bases = @bases[judge]
    offsets = @offsets[judge]
    for k in 0..width { lowest[k] = min(lowest[k], balance(bases[k], offsets[k])) }
  }

  cutoff = u32(@cutoff)
  rest = eligible
  while rest != 0 {
    judge = pop_first(edit rest)
    edit bases = @bases[judge]
    edit offsets = @offsets[judge]
    for k in 0..width {
      whole = balance(bases[k], offsets[k])
      lead = min(whole -% lowest[k], cutoff)
      (bases[k], offsets[k]) = (whole -% lead, u16.wrap(lead))
    }
  }

  rest = eligible
  while rest != 0 {
    bench = @bench_of[first(rest)]
    @find_low(bench)
    rest &= ~bench
  }
}
