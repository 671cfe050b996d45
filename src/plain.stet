// The plain version, which replays the year one case at a time.
import parallel
import ./dice { Dice }
import ./docket { Docket, is_eligible }
import ./lottery { Balances }
import ./rules { JudgeId }
import ./tally { Tally }

pub fn tallies(docket: Docket, seed: u64, replays: Size) -> List<Tally> {
  parallel.filled_by(replays, number => Tally.of(docket, replay(docket, seed, number)))
}

// Returns who gets each case.
pub fn replay(docket: Docket, seed: u64, number: Size) -> List<JudgeId?> {
  // Every case goes to one eligible judge, unless it has none.
  claim result.size == docket.entries.size
  claim every id, entry in docket.entries {
    if result[id] is some(judge) {
      is_eligible(docket.rules, entry.case, judge)
    } else {
      every judge in 0..docket.rules.judges.size {
        not is_eligible(docket.rules, entry.case, judge)
      }
    }
  }

  var dice = Dice.for_replay(seed, number), balances = Balances.opening(docket.rules)
  var judges = List<JudgeId?>()
  for entry in docket.entries {
    balances.add_credits(entry.credits)
    roll = dice.roll()  // Every case uses one, so that replays in different lanes stay in step.
    judge = entry.bound_judge(judges) else balances.draw(docket.rules, entry, roll)
    if judge is some(chosen) { balances.add_case(docket.rules, entry.case, chosen) }
    judges.push(judge)
  }

  judges
}
