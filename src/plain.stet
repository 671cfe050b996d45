// The plain version, which replays the year one case at a time.
import parallel
import ./case_log { Position }
import ./dice { Dice }
import ./docket { Docket, may_take }
import ./lottery { Balances }
import ./model
import ./tally { Tally }

pub fn tallies(docket: Docket, seed: u64, replays: Size) -> List<Tally> {
  parallel.filled_by(replays, number => {
    judges = replay(docket, seed, number)
    Tally.of(docket, id => try judges.get(id))
  })
}

// Returns who gets each case.
pub fn replay(docket: Docket, seed: u64, number: Size) -> List<Position?> {
  // Every case goes to one eligible judge, unless it has none.
  claim result.size == docket.log.cases.size
  claim every id, case in docket.log.cases {
    if result[id] is some(judge) {
      may_take(docket, case, judge)
    } else {
      every judge in 0..docket.rules.judges.size { not may_take(docket, case, judge) }
    }
  }

  // A related case goes to its earlier case's judge in this replay, if that judge is eligible.
  claim every id in 0..result.size { follows_if_it_can(docket, result, id) }

  var dice = Dice.for_replay(seed, number), balances = Balances.opening(docket.rules)
  var judges = List<Position?>()
  for id in 0..docket.size() {
    entry = docket.entry(id)
    balances.pay_credits(docket.credits, entry.filing.date)
    roll = dice.roll()  // Every case uses one, so that replays in different lanes stay in step.
    judge =
      entry.bound_judge(earlier => judges[earlier]) else balances.draw(docket.rules, entry, roll)
    if judge is some(chosen) { balances.add_case(docket.rules, entry, chosen) }
    judges.push(judge.map(chosen => u32(chosen)))
  }

  judges
}

spec fn follows_if_it_can(docket: Docket, judges: [Position?], id: Int) -> Bool {
  if not (0 <= id < judges.size and id < docket.log.cases.size) { return false }
  case = docket.log.cases[id]
  earlier_judge: Position? = match case.follows {
    none => none
    some(:in_log(earlier)) => if earlier < id { judges[earlier] } else { return false }
    some(:before_log(judge)) => some(judge)
  }

  if earlier_judge is some(judge) and may_take(docket, case, judge) {
    judges[id] == judge
  } else {
    true
  }
}
