// Finds the assignments in the log that no draw could have made. These need no statistics.
import ./case_log { CaseId }
import ./docket { Docket, Entry, Obstacle, may_take, obstacle }
import ./lottery { Balances, tickets }
import ./rules { JudgeId, Rules }

pub data Breach { case: CaseId, fault: Fault }

pub type Fault =
  | unassigned
  | ineligible(Obstacle)
  | did_not_follow(bound: JudgeId)
  | too_far_ahead(lead: Int)

// The balances follow what really happened, breaches included, so each case is judged by where the
// court then stood.
pub fn find(docket: Docket) -> List<Breach> {
  // A case that went to an ineligible judge is always listed.
  claim every id, case in docket.log.cases {
    if case.judge is some(judge) and not may_take(docket, case, judge) {
      result.any(breach => breach.case == id)
    }
  }

  var balances = Balances.opening(docket.rules), breaches = List<Breach>()
  for id in 0..docket.size() {
    entry = docket.entry(id)
    balances.pay_credits(docket.credits, entry.filing.date)
    bound = entry.bound_judge(earlier => docket.log.cases[earlier].judge)
    if fault_in(docket.rules, entry, bound, balances) is some(fault) {
      breaches.push(Breach { case: id, fault })
    }

    if entry.case.judge is some(judge) { balances.add_case(docket.rules, entry, judge) }
  }

  breaches
}

// Returns the first thing that's wrong with the case's assignment.
fn fault_in(rules: Rules, entry: Entry, bound: JudgeId?, balances: Balances) -> Fault? {
  judge = entry.case.judge else return if entry.eligible.is_empty() { none } else { :unassigned }
  if not entry.eligible.has(judge) {
    return :ineligible(obstacle(rules, entry.filing, judge) else panic("that judge is ineligible"))
  }

  if bound is some(other) {
    return if other == judge { none } else { :did_not_follow(other) }
  }

  lead = balances.lead(rules, entry, judge)
  if tickets(rules.workload, rules.judges[judge].share, lead) == 0 {
    :too_far_ahead(lead)
  } else {
    none
  }
}
