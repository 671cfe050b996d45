// Who may take each case.
import ./case_log { CaseLog, Filing }
import ./rules { JudgeId, Rules }

// Why a judge can't take a case.
pub type Obstacle = recused | on_leave | other_type

pub fn obstacle(rules: Rules, filing: Filing, id: JudgeId) -> Obstacle? {
  require id < rules.judges.size
  claim (result is none) == is_eligible(rules, filing, id)

  judge = rules.judges[id]
  if filing.recused.has(id) { return :recused }
  if judge.is_on_leave(filing.date) { return :on_leave }
  if not judge.hears.has(filing.case_type) { return :other_type }
  none
}

pub fn find_panels(rules: Rules, filings: [Filing]) -> (List<List<JudgeId>>, List<Size>) {
  claim result.1.size == filings.size
  claim every id, panel in result.1 {
    panel < result.0.size and lists_the_eligible(rules, filings[id], result.0[panel])
  }

  var panels = List<List<JudgeId>>(), panel_ids = List<Size>(), known = Map<List<JudgeId>, Size>()
  for at, filing in filings {
    invariant panel_ids.size == at
    invariant every judges: List<JudgeId> {
      if known.get(judges) is some(id) { id < panels.size and panels[id] == judges }
    }

    eligible = eligible_judges(rules, filing)
    if known.get(eligible) is some(id) {
      panel_ids.push(id)
    } else {
      known[eligible] = panels.size
      panel_ids.push(panels.size)
      panels.push(eligible)
    }
  }

  (panels, panel_ids)
}

fn eligible_judges(rules: Rules, filing: Filing) -> List<JudgeId> {
  claim lists_the_eligible(rules, filing, result)

  var eligible = List<JudgeId>()
  for id in 0..rules.judges.size {
    if obstacle(rules, filing, id) is none { eligible.push(id) }
  }

  eligible
}

// What the claims mean by eligible.
pub spec fn is_eligible(rules: Rules, filing: Filing, id: Int) -> Bool {
  0 <= id < rules.judges.size
    and (any heard in rules.judges[id].hears { heard == filing.case_type })
    and (every away in rules.judges[id].leave { filing.date < away.from or away.to < filing.date })
    and (every recused in filing.recused { recused != id })
}

pub spec fn lists_the_eligible(rules: Rules, filing: Filing, ids: [JudgeId]) -> Bool {
  (every id in ids { is_eligible(rules, filing, id) })
    and (every id in 0..rules.judges.size {
      if is_eligible(rules, filing, id) { ids.has(id) }
    })
    and (every j in 0..ids.size {
      every i in 0..j { ids[i] < ids[j] }
    })
}

// The same, for a case of the log.
pub spec fn is_open_to(rules: Rules, log: CaseLog, id: Int, judge: Int) -> Bool {
  case = log.cases.get(id) else return false
  log.filings.get(case.filing) is some(filing) and is_eligible(rules, filing, judge)
}
