// A court's rules: its judges, its types of case, and how it evens out their workloads.
import json { Json }
import time { Date }

// Positions in the lists of `Rules`.
pub type JudgeId = Size
pub type TypeId = Size
pub type PoolId = Size

// Workload. The range keeps the balances of up to 900 million cases within an Int.
pub type Points = Decimal(2) where 0 <= it <= 1_000_000

// The percentage of a full load that a judge takes.
pub type Share = Int where 1 <= it <= 100

pub data Rules {
  case_types: List<CaseType>,
  judges: List<Judge>,
  pools: List<Text>,
  workload: Workload?,
  related_cases_add_workload: Bool,
}

// A judge has one balance for each pool, so types that share a pool make up for each other.
pub data CaseType { name: Text, weight: Points, pool: PoolId }

pub data Judge {
  code: Text,
  share: Share,
  hears: List<TypeId>,
  leave: List<Leave>,
  opening_balances: List<Points>,  // by pool
}

// Both days are included.
pub data Leave { from: Date, to: Date, make_up: Bool = false }
  where from <= to, "a leave can't end before it starts"

// A judge's chance starts to fall when their lead is over `slow_after`, and is gone when it's over
// `stop_after`.
pub data Workload { slow_after: Points, stop_after: Points }
  where slow_after <= stop_after, "slow_after can't be more than stop_after"

pub fn Leave.covers(self, date: Date) -> Bool { @from <= date and date <= @to }

pub fn Judge.is_on_leave(self, date: Date) -> Bool { @leave.any(leave => leave.covers(date)) }

// The rules as they're written, with names in place of positions.
data WrittenRules {
  case_types: List<WrittenType>,
  judges: List<WrittenJudge>,
  workload: Workload?,
  related_cases_add_workload: Bool = true,
}

data WrittenType { name: Name, weight: Points = 1, pool: Name = "main" }

data WrittenJudge {
  code: Code,
  share: Share = 100,
  hears: List<Name>?,
  leave: List<Leave> = [],
  opening_balances: Map<Text, Points> = Map(),
}

type Name = Text where not it.is_blank(), "can't be blank"

// The log separates codes with spaces.
type Code = Text where not it.is_empty() and it.bytes.all(b => not b.is_space()), "must be one word"

WrittenRules is Json

pub type RulesError =
  | repeated_type(Text)
  | repeated_judge(Text)
  | unknown_type(judge: Text, name: Text)
  | unknown_pool(judge: Text, name: Text)

RulesError is Shown {
  fn text(self) -> Text {
    match self {
      :repeated_type(name) => "the case type {name} is listed twice"
      :repeated_judge(code) => "the judge {code} is listed twice"
      :unknown_type(judge, name) => "{judge} hears {name}, which isn't a case type"
      :unknown_pool(judge, name) => "{judge} has a balance in {name}, which is no case type's pool"
    }
  }
}

// Reads the rules from JSON. An unknown field is refused, since it may be a misspelled rule.
pub fn parse(source: [u8]) -> Rules {
  written = json.decode_strict<WrittenRules>(source)
  var rules = Rules {
    case_types: [],
    judges: [],
    pools: [],
    workload: written.workload,
    related_cases_add_workload: written.related_cases_add_workload,
  }

  for case_type in written.case_types { rules.add_type(case_type) }
  for judge in written.judges { rules.add_judge(judge) }
  rules
}

pub fn Rules.find_type(self, name: Str) -> TypeId? {
  @case_types.find_where(case_type => case_type.name == name)
}

pub fn Rules.find_judge(self, code: Str) -> JudgeId? {
  @judges.find_where(judge => judge.code == code)
}

fn Rules.add_type(edit self, written: WrittenType) {
  if @find_type(written.name) is not none { fail RulesError.repeated_type(written.name) }
  pool = @pools.find(written.pool) else @pools.size
  @pools.push_unique(written.pool)
  @case_types.push(CaseType { name: written.name, weight: written.weight, pool })
}

fn Rules.add_judge(edit self, written: WrittenJudge) {
  code = written.code
  if @find_judge(code) is not none { fail RulesError.repeated_judge(code) }

  hears: List<TypeId> = if written.hears is some(names) {
    names.map(name => @find_type(name) else fail RulesError.unknown_type(code, name))
  } else {
    List.filled_by(@case_types.size, id => id)
  }

  var opening_balances = List<Points>.filled(@pools.size, 0)
  for name, balance in written.opening_balances {
    pool = @pools.find(name) else fail RulesError.unknown_pool(code, name)
    opening_balances[pool] = balance
  }

  @judges.push(Judge { code, share: written.share, hears, leave: written.leave, opening_balances })
}
