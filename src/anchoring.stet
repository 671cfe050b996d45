// A related case is *anchored* if every run goes by the log's judge for its earlier case, as if
// that were from before the log.
//
// A breach's related cases went by the log's judge for it, whoever a replay gives it to. And a
// judge may be recused just because they had the earlier case, so a replay that gave that case to
// someone else would follow where the court had to draw.
import ./case_log { CaseId, CaseLog }
import ./form { is_well_formed }
import ./misassignment { are_misassigned, is_misassigned }
import ./rules { Rules }

// Returns whether each case is anchored.
pub fn find_anchored(rules: Rules, log: CaseLog, misassigned: [Bool]) -> List<Bool> {
  proved require is_well_formed(rules, log), are_misassigned(rules, log, misassigned)
  claim are_anchored(rules, log, result)

  log.cases.map(case => {
    some(:in_log(earlier)) = case.follows else return false
    misassigned[earlier]
      or (log.cases[earlier].judge is some(judge) and log.filings[case.filing].recused.has(judge))
  })
}

// Returns the case that this one follows, if each run goes by its own judge for that.
pub inline fn followed_case(log: CaseLog, anchored: [Bool], id: CaseId) -> CaseId? {
  if log.cases[id].follows is some(:in_log(earlier)) and not anchored[id] { earlier } else { none }
}

pub spec fn are_anchored(rules: Rules, log: CaseLog, flags: [Bool]) -> Bool {
  flags.size == log.cases.size and every id, flag in flags { flag == is_anchored(rules, log, id) }
}

// Its earlier case is in the log, and is misassigned or went to a judge who's recused from this.
pub spec fn is_anchored(rules: Rules, log: CaseLog, id: Int) -> Bool {
  opaque
  case = log.cases.get(id) else return false
  some(:in_log(earlier)) = case.follows else return false
  is_misassigned(rules, log, earlier)
    or any judge in log.recused_from(case) { log.cases.get(earlier)?.judge == judge }
}
