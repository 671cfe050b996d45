// A set of up to 64 judges, with a bit for each.
import ./rules { JudgeId }

pub type JudgeSet = u64
pub type Member = Int where 0 <= it < 64

pub fn of(judges: [JudgeId]) -> JudgeSet {
  claim every judge in 0..64 { has_bit(result, judge) == judges.has(judge) }

  var set: JudgeSet = 0
  for judge in judges { set |= u64(1) << judge }

  set
}

// These four are for a set that isn't empty.
pub inline fn first(set: JudgeSet) -> Member {
  claim set != 0 and result == start_of(set)

  set.trailing_zeros()
}

pub inline fn last(set: JudgeSet) -> Member {
  claim has_bit(set, result) and every judge in 0..64 { judge <= result or not has_bit(set, judge) }

  set.bit_width() - 1
}

pub inline fn pop_first(edit set: JudgeSet) -> Member {
  claim result == start_of(old set) and has_bit(old set, result)
  claim every judge in 0..64 {
    has_bit(set, judge) == (has_bit(old set, judge) and judge != result)
  }

  judge = first(set)
  set &= set -% 1
  judge
}

pub inline fn pop_last(edit set: JudgeSet) -> Member {
  claim has_bit(old set, result)
  claim every judge in 0..64 { judge <= result or not has_bit(old set, judge) }
  claim every judge in 0..64 {
    has_bit(set, judge) == (has_bit(old set, judge) and judge != result)
  }

  judge = last(set)
  set ^= u64(1) << judge
  judge
}

// The first judge, or 64 if the set is empty.
pub spec fn start_of(set: JudgeSet) -> Int {
  opaque

  claim 0 <= result <= 64 and (result == 64) == (set == 0)
  claim set == 0 or has_bit(set, result)
  claim every judge in 0..64 { judge >= result or not has_bit(set, judge) }

  set.trailing_zeros()
}

// How many of the judges before `end` are in the set.
pub spec fn size_of(set: JudgeSet, end: Int) -> Int {
  claim 0 <= result <= max(end, 0)

  if end <= 0 { 0 } else { size_of(set, end - 1) + Int(has_bit(set, end - 1)) }
}

pub proof fn size_is_count(set: JudgeSet) { claim set.count_ones() == size_of(set, 64) }

test "a set gives up its judges from either end" {
  var set = of([63, 0, 5, 9]), rest = List<Int>()
  expect pop_last(edit set) == 63 and pop_first(edit set) == 0
  while set != 0 { rest.push(pop_first(edit set)) }
  expect rest == [5, 9]
}
