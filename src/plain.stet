// The plain version, which replays the year one case at a time.
import parallel
import ./case_log { CaseId, Position }
import ./counts { Batch, Counts, Layout, tallies_in_batch }
import ./dice { Dice, dice_after, roll_of }
import ./docket { Docket }
import ./lottery { Balances }
import ./model
import ./tally { Tally, replayed_tallies, tally_of }

// The tallies are packed a batch at a time, since with many groups they'd take far more room
// unpacked.
pub fn packed_tallies(docket: Docket, seed: u64, replays: Size) -> Counts {
  claim result.packed == replayed_tallies(docket, seed, replays)

  expected: ProofOnly<List<Tally>> = proof_only(replayed_tallies(docket, seed, replays))
  layout = Layout.of(docket)
  batches = List.filled_by(replays.ceil_div(tallies_in_batch), batch => {
    first = batch * tallies_in_batch
    size = min(tallies_in_batch, replays - first)
    some_tallies = parallel.filled_by(size, i => tally_of_replay(docket, seed, first + i))
    Batch.of(layout, some_tallies, first, expected)
  })

  proof counts.replays_are_possible(docket, seed, replays)
  proof counts.equal_batches_are_packed(docket, layout, batches, expected, tallies_in_batch)
  Counts.new(layout, batches, expected)
}

fn tally_of_replay(docket: Docket, seed: u64, number: Size) -> Tally {
  claim result == tally_of(docket, model.replayed(docket, seed, number))

  judges = replay(docket, seed, number)
  Tally.of(docket, id => try judges.get(id), proof_only(judges))
}

// Returns who gets each case.
pub fn replay(docket: Docket, seed: u64, number: Size) -> List<Position?> {
  // Every case goes to one eligible judge, unless it has none.
  claim result.size == docket.log.cases.size
  claim every id in 0..docket.log.cases.size {
    if result[id] is some(judge) {
      docket.is_open_to(id, judge)
    } else {
      every judge in 0..docket.rules.judges.size { not docket.is_open_to(id, judge) }
    }
  }

  // A related case goes to its earlier case's judge, if that judge is eligible. That's this
  // replay's judge, or the log's if the case is anchored.
  claim every id in 0..result.size { follows_if_it_can(docket, result, id) }

  // All of it is as the model says: each balance, each judge's tickets, and who holds the winner.
  claim result == model.replayed(docket, seed, number)

  year: ProofOnly<List<Position?>> = proof_only(model.replayed(docket, seed, number))
  var dice = Dice.for_replay(seed, number), balances = Balances.opening(docket, year)
  var judges = List<Position?>()
  for id in 0..docket.size() {
    invariant dice == dice_after(seed, number, id)

    balances.start_case(docket, id, year)
    roll = dice.roll()  // Every case uses one, so that replays in different lanes stay in step.
    prove roll == roll_of(seed, number, id)
    judge = assign(docket, id, judges, balances, roll, year)
    proof model.replayed_case(docket, seed, number, id)
    bearer = if docket.misassigned[id] { docket.log.cases[id].judge } else { judge }
    balances.end_case(docket, id, bearer, year)
    judges.push(judge)
  }

  prove every id in 0..docket.log.cases.size {
    follows_if_it_can(docket, judges, id)
      and if judges[id] is some(judge) {
        docket.is_open_to(id, judge)
      } else {
        every judge in 0..docket.rules.judges.size { not docket.is_open_to(id, judge) }
      }
  } by {
    keeps_the_rules(docket, seed, number, id)
  }

  judges
}

// `judges` says who got the earlier cases.
fn assign(
  docket: Docket,
  id: CaseId,
  judges: [Position?],
  balances: Balances,
  roll: u32,
  year: ProofOnly<List<Position?>>,
) -> Position? {
  proved require balances.are_ready(docket, year, id), id <= year.size and judges == year[..id]
  claim (result else -1) == model.assigned(docket, year, id, roll)

  bound = docket.entry(id).bound_judge(docket.earlier_judge(id, earlier => judges[earlier]))
  (bound else balances.draw(docket, id, roll)).map(judge => u32(judge))
}

proof fn keeps_the_rules(docket: Docket, seed: u64, number: Int, id: Int) {
  require model.has_case(docket, id)

  spec year = model.replayed(docket, seed, number)
  claim follows_if_it_can(docket, year, id)
  claim if year[id] is some(judge) {
    docket.is_open_to(id, judge)
  } else {
    every judge in 0..docket.rules.judges.size { not docket.is_open_to(id, judge) }
  }

  model.case_goes_to_eligible_judge(docket, seed, number, id)
}

spec fn follows_if_it_can(docket: Docket, judges: [Position?], id: Int) -> Bool {
  if not (0 <= id < judges.size and id < docket.log.cases.size) { return false }
  case = docket.log.cases[id]
  earlier_judge: Position? = match case.follows {
    none => none
    some(:in_log(earlier)) if docket.anchored[id] => docket.log.cases[earlier].judge
    some(:in_log(earlier)) => if earlier < id { judges[earlier] } else { return false }
    some(:before_log(judge)) => some(judge)
  }

  if earlier_judge is some(judge) and docket.is_open_to(id, judge) {
    judges[id] == judge
  } else {
    true
  }
}
