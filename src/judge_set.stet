// A set of up to 64 judges, with a bit for each.
import ./rules { JudgeId }

pub type JudgeSet = u64
pub type Member = Int where 0 <= it < 64

pub fn of(judges: [JudgeId]) -> JudgeSet {
  var set: JudgeSet = 0
  for judge in judges { set |= u64(1) << judge }
  set
}

// These four are for a set that isn't empty.
pub inline fn first(set: JudgeSet) -> Member { set.trailing_zeros() }
pub inline fn last(set: JudgeSet) -> Member { set.bit_width() - 1 }

pub inline fn pop_first(edit set: JudgeSet) -> Member {
  judge = first(set)
  set &= set -% 1
  judge
}

pub inline fn pop_last(edit set: JudgeSet) -> Member {
  judge = last(set)
  set ^= u64(1) << judge
  judge
}

pub inline fn for_each(set: JudgeSet, visit: fn(Member)) {
  var rest = set
  while rest != 0 { visit(pop_first(edit rest)) }
}

test "a set gives up its judges from either end" {
  var set = of([63, 0, 5, 9]), rest = List<Int>()
  expect pop_last(edit set) == 63 and pop_first(edit set) == 0
  for_each(set, judge => rest.push(judge))
  expect rest == [5, 9]
}
