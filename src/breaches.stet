// Finds the assignments in the log that no draw could have made. These need no statistics.
import ./case_log { CaseId }
import ./docket { Docket, Entry, Obstacle, is_eligible, obstacle }
import ./lottery { Balances, tickets }
import ./rules { JudgeId, Rules }

pub data Breach { case: CaseId, fault: Fault }

pub type Fault =
  | unassigned
  | ineligible(Obstacle)
  | did_not_follow(bound: JudgeId)
  | too_far_ahead(lead: Int)

// The balances follow what really happened, breaches included, so each case is judged by where the
// court then stood.
pub fn find(docket: Docket) -> List<Breach> {
  // A case that went to an ineligible judge is always listed.
  claim every id, entry in docket.entries {
    if entry.case.judge is some(judge) and not is_eligible(docket.rules, entry.case, judge) {
      result.any(breach => breach.case == id)
    }
  }

  judges = docket.entries.map(entry => entry.case.judge)
  var balances = Balances.opening(docket.rules), breaches = List<Breach>()
  for id, entry in docket.entries {
    balances.add_credits(entry.credits)
    if fault_in(docket.rules, entry, entry.bound_judge(judges), balances) is some(fault) {
      breaches.push(Breach { case: id, fault })
    }

    if entry.case.judge is some(judge) { balances.add_case(docket.rules, entry.case, judge) }
  }

  breaches
}

// Returns the first thing that's wrong with the case's assignment.
fn fault_in(rules: Rules, entry: Entry, bound: JudgeId?, balances: Balances) -> Fault? {
  judge = entry.case.judge else return if entry.eligible.is_empty() { none } else { :unassigned }
  if obstacle(rules, entry.case, judge) is some(reason) { return :ineligible(reason) }
  if bound is some(other) {
    return if other == judge { none } else { :did_not_follow(other) }
  }

  seat = entry.eligible.find(judge) else panic("a judge with no obstacle is eligible")
  lead = balances.leads(rules, entry)[seat]
  if tickets(rules.workload, rules.judges[judge].share, lead) == 0 {
    :too_far_ahead(lead)
  } else {
    none
  }
}
