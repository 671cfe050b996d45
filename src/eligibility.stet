// Who may take each case.
import ./case_log { Case, CaseId, CaseLog, Filing }
import ./rules { JudgeId, Rules }

// Why a judge can't take a case.
pub type Obstacle = recused | on_leave | other_type

pub fn obstacle(rules: Rules, filing: Filing, id: JudgeId) -> Obstacle? {
  require id < rules.judges.size
  claim (result is none) == is_eligible(rules, filing, id)

  judge = rules.judges[id]
  if filing.recused.has(id) { return :recused }
  if judge.is_on_leave(filing.date) { return :on_leave }
  if not judge.hears.has(filing.case_type) { return :other_type }
  none
}

// A *panel* is the judges who are eligible for a case, in the order of the rules. There are few
// different ones, so `list` has each once, and `ids` has each filing's position in it.
pub data Panels { list: List<List<JudgeId>>, ids: List<Size> }

pub fn Panels.of(rules: Rules, filings: [Filing]) -> Panels {
  claim result.are_for(rules, filings)

  var list = List<List<JudgeId>>(), ids = List<Size>(), known = Map<List<JudgeId>, Size>()
  for filing in filings {
    invariant every judges: List<JudgeId> {
      if known.get(judges) is some(id) { id < list.size and list[id] == judges }
    }

    eligible = eligible_judges(rules, filing)
    if known.get(eligible) is some(id) {
      ids.push(id)
    } else {
      known[eligible] = list.size
      ids.push(list.size)
      list.push(eligible)
    }
  }

  Panels { list, ids }
}

pub inline fn Panels.for_filing(self, id: Size) -> [JudgeId] { @list[@ids[id]] }

fn eligible_judges(rules: Rules, filing: Filing) -> List<JudgeId> {
  claim lists_the_eligible(rules, filing, result)

  var eligible = List<JudgeId>()
  for id in 0..rules.judges.size {
    if obstacle(rules, filing, id) is none { eligible.push(id) }
  }

  eligible
}

// One case, with its filing and its panel.
pub data Entry { case: Case, filing: read Filing, eligible: [JudgeId] }

pub inline fn Entry.of(log: CaseLog, panels: Panels, id: CaseId) -> Entry {
  case = log.cases[id]
  Entry { case, filing: log.filings[case.filing], eligible: panels.for_filing(case.filing) }
}

// The workload that the case adds, in hundredths of a point.
pub fn Entry.weight(self, rules: Rules) -> Int {
  if @case.adds_workload(rules) { rules.case_types[@filing.case_type].weight.units } else { 0 }
}

// Returns the judge that the case has to go to, if it follows one whose judge is eligible.
pub inline fn Entry.bound_judge(self, earlier_judge: JudgeId?) -> JudgeId? {
  earlier = try earlier_judge
  if @eligible.has(earlier) { earlier } else { none }
}

// What the claims mean by eligible.
pub spec fn is_eligible(rules: Rules, filing: Filing, id: Int) -> Bool {
  0 <= id < rules.judges.size
    and (any heard in rules.judges[id].hears { heard == filing.case_type })
    and (every away in rules.judges[id].leave { filing.date < away.from or away.to < filing.date })
    and (every recused in filing.recused { recused != id })
}

// The same, for a case of the log.
pub spec fn is_open_to(rules: Rules, log: CaseLog, id: Int, judge: Int) -> Bool {
  case = log.cases.get(id) else return false
  log.filings.get(case.filing) is some(filing) and is_eligible(rules, filing, judge)
}

pub spec fn lists_the_eligible(rules: Rules, filing: Filing, ids: [JudgeId]) -> Bool {
  (every id in ids { is_eligible(rules, filing, id) })
    and (every id in 0..rules.judges.size {
      if is_eligible(rules, filing, id) { ids.has(id) }
    })
    and (every j in 0..ids.size {
      every i in 0..j { ids[i] < ids[j] }
    })
}

pub spec fn Panels.are_for(self, rules: Rules, filings: [Filing]) -> Bool {
  @ids.size == filings.size and every id, panel in @ids {
    panel < @list.size and lists_the_eligible(rules, filings[id], @list[panel])
  }
}
