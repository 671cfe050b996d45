// The plain version, which replays the year one case at a time.
import parallel
import ./dice { Dice }
import ./docket { Docket, is_eligible }
import ./lottery { Balances }
import ./rules { JudgeId }
import ./tally { Tally }

pub fn tallies(docket: Docket, seed: u64, replays: Size) -> List<Tally> {
  parallel.filled_by(replays, number => Tally.of(docket, replay(docket, seed, number)))
}

// Returns who gets each case.
pub fn replay(docket: Docket, seed: u64, number: Size) -> List<JudgeId?> {
  // Every case goes to one eligible judge, unless it has none.
  claim result.size == docket.entries.size
  claim every id, entry in docket.entries {
    if result[id] is some(judge) {
      is_eligible(docket.rules, entry.case, judge)
    } else {
      every judge in 0..docket.rules.judges.size {
        not is_eligible(docket.rules, entry.case, judge)
      }
    }
  }

  // A related case goes to its earlier case's judge in this replay, if that judge is eligible.
  claim every id in 0..result.size { follows_if_it_can(docket, result, id) }

  var dice = Dice.for_replay(seed, number), balances = Balances.opening(docket.rules)
  var judges = List<JudgeId?>()
  for entry in docket.entries {
    balances.add_credits(entry.credits)
    roll = dice.roll()  // Every case uses one, so that replays in different lanes stay in step.
    judge = entry.bound_judge(judges) else balances.draw(docket.rules, entry, roll)
    if judge is some(chosen) { balances.add_case(docket.rules, entry.case, chosen) }
    judges.push(judge)
  }

  judges
}

spec fn follows_if_it_can(docket: Docket, judges: [JudgeId?], id: Int) -> Bool {
  if not (0 <= id < judges.size and id < docket.entries.size) { return false }
  case = docket.entries[id].case
  earlier_judge = match case.follows {
    none => none
    some(:in_log(earlier)) => if earlier < id { judges[earlier] } else { return false }
    some(:before_log(judge)) => some(judge)
  }

  if earlier_judge is some(judge) and is_eligible(docket.rules, case, judge) {
    judges[id] == judge
  } else {
    true
  }
}
