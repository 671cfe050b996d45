// The year's cases, with all that's the same in every replay: who may take each case, and whether
// it's evidence.
import ./case_log { Case }
import ./leave { Credit, Owed }
import ./rules { JudgeId, Rules }

// The eligible judges are in the order of the rules. The credits are for judges who are back from
// leave, and are paid before the case is assigned.
pub data Entry { case: Case, eligible: List<JudgeId>, credits: List<Credit> }

pub type Docket { pub readonly rules: Rules, pub readonly entries: List<Entry> }
  claim every entry in @entries { lists_the_eligible(@rules, entry.case, entry.eligible) }

pub fn Docket.new(take rules: Rules, cases: [Case]) -> Docket {
  // No case is dropped, changed or moved.
  claim result.entries.size == cases.size
  claim every id, case in cases { result.entries[id].case == case }
  claim result.rules == old rules

  var entries = List<Entry>(), owed = Owed.new(rules)
  for case in cases {
    credits = owed.pay(rules, case.date)
    eligible = eligible_judges(rules, case)
    owed.add_case(rules, case, eligible)
    entries.push(Entry { case, eligible, credits })
  }

  Docket { rules, entries }
}

// Why a judge can't take a case.
pub type Obstacle = recused | on_leave | other_type

pub fn obstacle(rules: Rules, case: Case, id: JudgeId) -> Obstacle? {
  require id < rules.judges.size
  claim (result is none) == is_eligible(rules, case, id)

  judge = rules.judges[id]
  if case.recused.has(id) { return :recused }
  if judge.is_on_leave(case.date) { return :on_leave }
  if not judge.hears.has(case.case_type) { return :other_type }
  none
}

fn eligible_judges(rules: Rules, case: Case) -> List<JudgeId> {
  claim lists_the_eligible(rules, case, result)

  var eligible = List<JudgeId>()
  for id in 0..rules.judges.size {
    if obstacle(rules, case, id) is none { eligible.push(id) }
  }

  eligible
}

// Whether the case counts toward the shares that are tested. A related case never does, even if it
// had to be drawn. Nor does one that the log gives to no eligible judge, since no draw did that.
pub fn Entry.is_evidence(self) -> Bool {
  claim if @case.follows is not none { not result }

  @case.follows is none and @case.judge is some(judge) and @eligible.has(judge)
}

// Returns the judge that the case has to go to, if it follows one whose judge is eligible. `judges`
// says who got the earlier cases.
pub fn Entry.bound_judge(self, judges: [JudgeId?]) -> JudgeId? {
  earlier = match try @case.follows {
    :in_log(id) => try judges[id]
    :before_log(judge) => judge
  }

  if @eligible.has(earlier) { earlier } else { none }
}

// What the claims mean by eligible.
pub spec fn is_eligible(rules: Rules, case: Case, id: Int) -> Bool {
  0 <= id < rules.judges.size
    and (any heard in rules.judges[id].hears { heard == case.case_type })
    and (every leave in rules.judges[id].leave { case.date < leave.from or leave.to < case.date })
    and (every recused in case.recused { recused != id })
}

pub spec fn lists_the_eligible(rules: Rules, case: Case, ids: [JudgeId]) -> Bool {
  (every id in ids { is_eligible(rules, case, id) })
    and (every id in 0..rules.judges.size {
      if is_eligible(rules, case, id) { ids.has(id) }
    })
}
