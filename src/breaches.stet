// Finds the assignments in the log that no draw could have made. These need no statistics.
import ./case_log { CaseId, Position }
import ./dice
import ./docket { Docket }
import ./eligibility { Obstacle, obstacle }
import ./lottery { Balances, tickets }
import ./model
import ./rules { JudgeId }

pub data Breach { case: CaseId, fault: Fault }

pub type Fault =
  | unassigned
  | ineligible(Obstacle)
  | did_not_follow(bound: JudgeId)
  | too_far_ahead(lead: Int)

// The balances follow what really happened, breaches included, so each case is judged by where the
// court then stood.
pub fn find(docket: Docket) -> List<Breach> {
  // Every breach is listed once, in the order of the log, and nothing else is.
  claim every id in 0..docket.log.cases.size {
    result.any(breach => breach.case == id) == not is_allowed(docket, id)
  }

  claim every breach in result { is_the_fault(docket, breach.case, breach.fault) }
  claim every i in 1..result.size { result[i - 1].case < result[i].case }

  // The cases whose workload the replays take from the log are just these, but for those of a lead.
  claim every id, is_misassigned in docket.misassigned {
    is_misassigned
      == result.any(breach => breach.case == id and breach.fault is not :too_far_ahead(_))
  }

  // A case that went to an ineligible judge is always listed.
  claim every id, case in docket.log.cases {
    if case.judge is some(judge) and not docket.is_open_to(id, judge) {
      result.any(breach => breach.case == id)
    }
  }

  year: ProofOnly<List<Position?>> = proof_only(model.logged(docket))
  var balances = Balances.opening(docket, year), breaches = List<Breach>()
  for id in 0..docket.size() {
    // The balances are those of the log's own year.
    invariant balances.are_after(docket, year, id)
    invariant every breach in breaches { breach.case < id and not is_allowed(docket, breach.case) }

    balances.start_case(docket, id, year)
    if fault_in(docket, id, balances) is some(fault) { breaches.push(Breach { case: id, fault }) }
    balances.end_case(docket, id, docket.log.cases[id].judge, year)
  }

  breaches
}

// Returns the first thing that's wrong with the case's assignment.
fn fault_in(docket: Docket, id: CaseId, balances: Balances) -> Fault? {
  proved require balances.are_ready(docket, model.logged(docket), id)
  claim (result is none) == is_allowed(docket, id)
  claim if result is some(fault) { is_the_fault(docket, id, fault) }
  claim docket.misassigned[id] == (result is some(fault) and fault is not :too_far_ahead(_))

  (rules, entry) = (docket.rules, docket.entry(id))
  judge = entry.case.judge else return if entry.eligible.is_empty() { none } else { :unassigned }
  if not entry.eligible.has(judge) {
    return :ineligible(obstacle(rules, entry.filing, judge) else panic("that judge is ineligible"))
  }

  if entry.bound_judge(docket.log.earlier_judge(entry.case)) is some(other) {
    return if other == judge { none } else { :did_not_follow(other) }
  }

  lead = balances.lead(docket, id, judge)
  if tickets(rules.workload, rules.judges[judge].share, lead) == 0 {
    :too_far_ahead(lead)
  } else {
    none
  }
}

// The rules could have given the case to the log's judge, after the cases that came before it.
pub spec fn is_allowed(docket: Docket, id: Int) -> Bool {
  opaque
  year = model.logged(docket)
  (judge, earlier) = (model.judge_of(year, id), model.earlier_judge(docket, year, id))
  if judge == -1 {
    return every other in 0..docket.rules.judges.size { not docket.is_open_to(id, other) }
  }

  if docket.is_open_to(id, earlier) { return judge == earlier }
  model.tickets_of(docket, id, model.balances_at(docket, year, id), judge) > 0
}

// What's said of the case is true, and is the first thing that's wrong with it.
pub spec fn is_the_fault(docket: Docket, id: Int, fault: Fault) -> Bool {
  if not model.has_case(docket, id) { return false }
  year = model.logged(docket)
  judge = docket.log.cases[id].judge else return fault is :unassigned
  filing = docket.log.filings[docket.log.cases[id].filing]
  is_recused = filing.recused.has(judge)
  is_away = any leave in docket.rules.judges[judge].leave {
    leave.from <= filing.date and filing.date <= leave.to
  }

  is_eligible = docket.is_open_to(id, judge)
  earlier = model.earlier_judge(docket, year, id)
  is_bound = docket.is_open_to(id, earlier)
  match fault {
    :unassigned => false
    :ineligible(:recused) => is_recused
    :ineligible(:on_leave) => is_away and not is_recused
    :ineligible(:other_type) =>
      not (docket.rules.judges[judge].hears.has(filing.case_type) or is_away or is_recused)
    :did_not_follow(bound) => is_eligible and is_bound and bound == earlier and bound != judge
    :too_far_ahead(lead) => is_eligible
      and not is_bound
      and lead == model.lead_of(docket, id, model.balances_at(docket, year, id), judge)
      and (docket.rules.workload is some(limits) and lead > limits.stop_after.units)
  }
}

// An honest court has no breach: no case is listed if the log is some replay's year.
pub proof fn replays_are_allowed(docket: Docket, seed: u64, number: Int, id: Int) {
  require model.has_case(docket, id), model.logged(docket) == model.replayed(docket, seed, number)
  claim is_allowed(docket, id)

  (year, roll) = (model.logged(docket), dice.roll_of(seed, number, id))
  model.replayed_case(docket, seed, number, id)
  model.draw_finds_judge(docket, id, model.balances_at(docket, year, id), roll)
}

// A breach doesn't bend the odds of the cases after it. Whoever a year gives the breaches to, if
// it agrees with the log on the other cases so far, the next one has the log's balances and goes
// where the court would have sent it. A breach for too large a lead counts as one of the other
// cases, since it's evidence.
pub proof fn breaches_leave_the_odds(docket: Docket, year: [Position?], id: Int) {
  require model.has_case(docket, id)
  require every earlier in 0..id {
    model.judge_of(year, earlier) == model.judge_of(model.logged(docket), earlier)
      or (not is_allowed(docket, earlier) and any fault: Fault {
        fault is not :too_far_ahead(_) and is_the_fault(docket, earlier, fault)
      })
  }

  claim model.balances_at(docket, year, id) == model.balances_at(docket, model.logged(docket), id)
  claim every roll: u32 {
    model.assigned(docket, year, id, roll) == model.assigned(docket, model.logged(docket), id, roll)
  }

  logged = model.logged(docket)
  prove every earlier in 0..id {
    model.bearer_of(docket, year, earlier) == model.judge_of(logged, earlier)
  }
}

// Neither groups nor `--redrawn` change which cases are breaches, or why.
pub proof fn counting_changes_no_breach(a: Docket, b: Docket, id: Int, fault: Fault) {
  require a.has_same_court(b)
  claim is_allowed(a, id) == is_allowed(b, id)
  claim is_the_fault(a, id, fault) == is_the_fault(b, id, fault)
}
