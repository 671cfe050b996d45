// A docket, boiled down to the 32-bit numbers that the vector version works on.
import ./docket { Docket, Entry }
import ./lottery { Curve, charge }
import ./rules { Rules }

// A row has one number for each lane. The balances' rows are by pool and then by judge. The counts'
// are by type and then by judge, and end with the cases that are set aside.
pub data Script {
  steps: List<Step> = [],
  seats: List<Seat> = [],
  credits: List<RowCredit> = [],
  opening_balances: List<u32>,
  slot_count: Size = 0,
  cutoff: u32,
  plateau: u32,
}

// One case. Its eligible judges and its credits are ranges of the script's lists.
pub data Step {
  seats: Span,
  credits: Span,
  first_count_row: u32,
  source: Source,
  slot: u32?,  // where to keep its judge, if a later case follows it
}

pub data Span { start: u32, end: u32 }
pub type Source = lot | slot(u32) | judge(u32)
pub data Seat { judge: u32, balance_row: u32, share: u32, charge: u32 }
pub data RowCredit { balance_row: u32, amount: u32 }

// Returns none if some replay could have a number that's too large for a lane.
pub fn Script.of(docket: Docket) -> Script? {
  if not fits_in_lanes(docket) { return none }
  rules = docket.rules
  curve = curve_of(rules)
  var script = Script {
    opening_balances: opening_balances(rules).map(balance => tracked(rules, balance)),
    cutoff: u32(curve.cutoff),
    plateau: u32(curve.plateau),
  }

  var slots = List<u32?>.filled(docket.size(), none)
  for case in docket.log.cases {
    if case.follows is some(:in_log(id)) and slots[id] is none {
      slots[id] = u32(script.slot_count)
      script.slot_count += 1
    }
  }

  // Most cases have the same seats as many others, so sharing them keeps the list in the cache.
  var panels = Map<List<Seat>, Span>()
  for id in 0..docket.size() {
    entry = docket.entry(id)
    seats = seats_for(rules, entry)
    unpaid = docket.credits[script.credits.size..]
    credits = unpaid[..unpaid.partition_point(credit => credit.date <= entry.filing.date)].map(
      credit => RowCredit {
        balance_row: u32(row(rules, credit.pool, credit.judge)),
        amount: tracked(rules, credit.amount),
      }
    )

    group = if entry.is_evidence() { entry.filing.case_type } else { rules.case_types.size }
    script.steps.push(Step {
      seats: panels.get_or_insert_by(seats, () => append(edit script.seats, seats)),
      credits: append(edit script.credits, credits),
      first_count_row: u32(row(rules, group, 0)),
      source: match entry.case.follows {
        none => :lot
        some(:in_log(earlier)) => :slot(slots[earlier] else panic("a followed case has a slot"))
        some(:before_log(judge)) => :judge(u32(judge))
      },
      slot: slots[id],
    })
  }

  script
}

// Tests the worst that could happen: a judge gets every case that they're eligible for.
fn fits_in_lanes(docket: Docket) -> Bool {
  rules = docket.rules
  curve = curve_of(rules)
  if rules.judges.sum(judge => judge.share) * curve.plateau >= 1 << 31 { return false }
  if rules.workload is none { return true }

  var highest = opening_balances(rules)
  for credit in docket.credits {
    highest[row(rules, credit.pool, credit.judge)] += credit.amount
  }

  for id in 0..docket.size() {
    entry = docket.entry(id)
    pool = rules.case_types[entry.filing.case_type].pool
    weight = entry.weight(rules)
    for judge in entry.eligible {
      highest[row(rules, pool, judge)] += charge(weight, rules.judges[judge].share)
    }
  }

  highest.all(balance => balance + curve.cutoff < 1 << 32)
}

fn seats_for(rules: Rules, entry: Entry) -> List<Seat> {
  pool = rules.case_types[entry.filing.case_type].pool
  weight = entry.weight(rules)
  entry.eligible.map(judge => Seat {
    judge: u32(judge),
    balance_row: u32(row(rules, pool, judge)),
    share: u32(rules.judges[judge].share),
    charge: tracked(rules, charge(weight, rules.judges[judge].share)),
  })
}

fn opening_balances(rules: Rules) -> List<Int> {
  var balances = List<Int>()
  for pool in 0..rules.pools.size {
    for judge in rules.judges { balances.push(judge.opening_balances[pool].units) }
  }

  balances
}

// Returns a judge's row within a pool of balances, or within a type's counts.
pub fn row(rules: Rules, group: Size, judge: Size) -> Int { group * rules.judges.size + judge }

// With no rule on workload, every balance stays at zero, and each judge has their share of tickets.
fn curve_of(rules: Rules) -> Curve {
  rules.workload.map(Curve.of) else Curve { cutoff: 1, plateau: 1 }
}

fn tracked(rules: Rules, amount: Int) -> u32 {
  if rules.workload is none { 0 } else { u32(amount) }
}

fn append<T: Plain>(edit list: List<T>, items: [T]) -> Span {
  start = u32(list.size)
  list.extend(items)
  Span { start, end: u32(list.size) }
}
