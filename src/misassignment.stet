// A case is *misassigned* if it's a breach other than too large a lead. No draw could have put it
// where the log did, whatever the balances were.
import ./case_log { CaseLog, Position }
import ./eligibility { Entry, Panels, is_eligible }
import ./form { is_well_formed }
import ./rules { Rules }

// Returns whether each case is.
pub fn find_misassigned(rules: Rules, log: CaseLog, panels: Panels) -> List<Bool> {
  proved require is_well_formed(rules, log), panels.are_for(rules, log.filings)
  claim are_misassigned(rules, log, result)

  List.filled_by(log.cases.size, id => {
    entry = Entry.of(log, panels, id)
    judge = entry.case.judge else return not entry.eligible.is_empty()
    if not entry.eligible.has(judge) { return true }
    entry.bound_judge(log.earlier_judge(entry.case)) is some(bound) and bound != judge
  })
}

pub spec fn are_misassigned(rules: Rules, log: CaseLog, flags: [Bool]) -> Bool {
  flags.size == log.cases.size
    and every id, flag in flags { flag == is_misassigned(rules, log, id) }
}

// The log gives the case to nobody though someone is eligible, to an ineligible judge, or away from
// the judge that it had to follow.
pub spec fn is_misassigned(rules: Rules, log: CaseLog, id: Int) -> Bool {
  opaque
  case = log.cases.get(id) else return false
  filing = log.filings.get(case.filing) else return false
  judge = case.judge
    else return any other in 0..rules.judges.size { is_eligible(rules, filing, other) }

  earlier: Position? = match case.follows {
    none => none
    some(:in_log(followed)) => log.cases.get(followed)?.judge
    some(:before_log(known)) => some(known)
  }

  not is_eligible(rules, filing, judge)
    or (earlier is some(bound) and bound != judge and is_eligible(rules, filing, bound))
}
