import random

const judge_count = 5

// The winners are chosen with no regard for their leads, so balances drift apart and together at
// every speed, in some lanes and not in others.
test "the offsets give the leads that plain balances do" (seed: u64) {
  var rng = random.new(seed)
  scale = [300, 3000, 30_000][rng.below(3)]
  cutoff = u16(rng.between(1, scale))
  opening = List.filled_by(judge_count, _ => u32(rng.below(8 * scale)))
  var charges = [u16(0); 64]
  for judge in 0..judge_count { charges[judge] = u16(rng.below(scale)) }
  max_charge = charges.max() else panic("there are 64")

  var pool = Pool.new(opening, [0b01101, 0b10010], cutoff, max_charge), present: JudgeSet = 0b11111
  var plain = opening.map(balance => [Int(balance); 2])
  for _ in 0..rng.below(200) {
    if rng.chance(0.02) { present = u64(rng.below(32)) }
    pool.set_present(present)
    if rng.chance(0.02) {
      (judge, amount) = (rng.below(judge_count), rng.below(10 * scale))
      pool.add_credit(judge, u32(amount))
      for edit balance in plain[judge] { balance += amount }
    }

    if rng.chance(0.1) {
      judge = rng.below(judge_count)
      pool.charge_all_lanes(judge, charges[judge])
      for edit balance in plain[judge] { balance += charges[judge] }
    }

    eligible = present & u64([0b01101, 0b10010, 0b11111, rng.below(32)][rng.below(4)])
    if eligible == 0 { continue }
    var judges = List<Member>(), winners = [u16(0); width], rest = eligible
    while rest != 0 { judges.push(pop_first(edit rest)) }
    contenders = pool.start_case(eligible, max_charge, proof_only([]))
    ceiling = pool.ceiling(contenders, proof_only([]))
    for lane in 0..2 {
      lowest = judges.map(judge => plain[judge][lane]).min() else panic("someone is eligible")
      for judge in judges {
        is_contender = (contenders >> judge) & 1 == 1
        margin = if is_contender {
          ceiling[lane].saturating_sub(pool.offsets[judge][lane])
        } else {
          0
        }

        expect margin == max(lowest + cutoff - plain[judge][lane], 0)
      }

      // The lanes after the second are like it.
      winner = judges[rng.below(judges.size)]
      winners[lane..].fill(u16(winner))
      plain[winner][lane] += charges[winner]
    }

    pool.charge(eligible, winners, charges, proof_only((eligible, max_charge)))
  }
}

test "a judge who's far ahead isn't a contender, unless the others are ineligible" {
  var pool = Pool.new([0, 100, 1_000_000], [0b111], 5001, 300)
  pool.set_present(0b111)
  least: ProofOnly<List<Int>> = proof_only([])
  expect [0b111, 0b100].map(eligible => pool.start_case(u64(eligible), 300, least))
    == [0b011, 0b100]
}
