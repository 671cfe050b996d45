// Finds the assignments in the log that no draw could have made. These need no statistics.
import ./case_log { CaseId, Position }
import ./docket { Docket, Obstacle, may_take, obstacle }
import ./lottery { Balances, tickets }
import ./model
import ./rules { JudgeId }

pub data Breach { case: CaseId, fault: Fault }

pub type Fault =
  | unassigned
  | ineligible(Obstacle)
  | did_not_follow(bound: JudgeId)
  | too_far_ahead(lead: Int)

// The balances follow what really happened, breaches included, so each case is judged by where the
// court then stood.
pub fn find(docket: Docket) -> List<Breach> {
  // A case that went to an ineligible judge is always listed.
  claim every id, case in docket.log.cases {
    if case.judge is some(judge) and not may_take(docket, case, judge) {
      result.any(breach => breach.case == id)
    }
  }

  year: ProofOnly<List<Position?>> = proof_only(model.logged(docket))
  var balances = Balances.opening(docket, year), breaches = List<Breach>()
  for id in 0..docket.size() {
    invariant balances.are_after(docket, year, id)

    balances.start_case(docket, id, year)
    if fault_in(docket, id, balances) is some(fault) { breaches.push(Breach { case: id, fault }) }
    balances.end_case(docket, id, docket.log.cases[id].judge, year)
  }

  breaches
}

// Returns the first thing that's wrong with the case's assignment.
fn fault_in(docket: Docket, id: CaseId, balances: Balances) -> Fault? {
  proved require balances.are_ready(docket, model.logged(docket), id)

  (rules, entry) = (docket.rules, docket.entry(id))
  proof model.panel_is_open(docket, id)
  judge = entry.case.judge else return if entry.eligible.is_empty() { none } else { :unassigned }
  if not entry.eligible.has(judge) {
    return :ineligible(obstacle(rules, entry.filing, judge) else panic("that judge is ineligible"))
  }

  if entry.bound_judge(earlier => docket.log.cases[earlier].judge) is some(other) {
    return if other == judge { none } else { :did_not_follow(other) }
  }

  lead = balances.lead(docket, id, judge)
  if tickets(rules.workload, rules.judges[judge].share, lead) == 0 {
    :too_far_ahead(lead)
  } else {
    none
  }
}
