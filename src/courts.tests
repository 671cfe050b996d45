// Courts for the other tests.
import random
import time { Date }
import ./case_log { Case, CaseLog, Filing }
import ./docket { Docket }
import ./groups { MinCases }
import ./keys { Keys }
import ./rules { CaseType, Judge, Leave, Points, Rules, Workload }

// A court that hears writs, which weigh 1, and appeals, which weigh 3. `more` is the rest of its
// rules. A row of the log is `case,date,type,judge,follows,earlier_judge,recused,party,firm`, where
// the date is a day of January.
pub fn court(
  judges: [Text],
  rows: [Text],
  more: Str = "",
  by: [Text] = [],
  min_cases: MinCases = 1,
  redrawn: Bool = false,
) -> Docket {
  types = `[{"name": "writ"}, {"name": "appeal", "weight": 3}]`
  written = judges.map(judge => `{"code": ` + judge + "}").join(", ")
  parsed = rules.parse(`{"case_types": ` + types + `, "judges": [` + written + "]" + more + "}")

  var log = "case,date,type,judge,follows,earlier_judge,recused,party,firm\n"
  for row in rows {
    var cells = row.split(',').map(cell => "{cell}")
    cells[1] = "2026-01-{cells[1].pad_start(2, '0')}"
    cells.grow_to(9, "")
    log.add("{cells.join(",")}\n")
  }

  (cases, all_keys) = case_log.parse_with_keys(log, parsed, by)
  var docket = Docket.new(parsed, cases, counts_redrawn: redrawn)
  docket.form_groups(all_keys, min_cases)
  docket
}

// A judge who's on leave from the 10th of January to the 19th.
pub fn on_leave(code: Str, make_up: Bool = false) -> Text {
  `"` + code + `", "leave": [{"from": "2026-01-10", "to": "2026-01-19", "make_up": ` + "{make_up}}]"
}

// The same rules, with writs of this weight and a log of `size` of them, from the 10th of
// January to the 19th. The first judge gets them all, and one more in February.
pub fn busy_court(small: Docket, weight: Points, size: Size) -> Docket {
  var busy = Rules { ..small.rules }, log = CaseLog {}
  busy.case_types[0].weight = weight
  for number in [9, 12, 18, 31] {
    log.filings.push(Filing { date: day(number), case_type: 0, recused: [] })
  }

  for id in 0..=size {
    log.numbers.push("{id}")
    log.cases.push(Case { filing: u32(3 * id / size), judge: 0, follows: none })
  }

  Docket.new(busy, log)
}

// A small court with every kind of rule, a log whose judges are chosen with no regard for them, and
// often some groups.
pub fn any_court(seed: u64) -> Docket {
  var rng = random.new(seed)
  judge_count = rng.between(1, 5)
  with_groups(court_of(edit rng, judge_count), seed)
}

// The same, with points of the usual size and shares of 50 or 100, as the 16-bit lanes need.
pub fn usual_court(seed: u64, judge_count: Size) -> Docket {
  var rng = random.new(seed)
  docket = court_of(edit rng, judge_count)
  var usual = Rules { ..docket.rules, workload: Workload { slow_after: 10, stop_after: 50 } }
  for edit case_type in usual.case_types { case_type.weight = Points.units(rng.below(6000)) }
  for edit judge in usual.judges {
    judge.share = if rng.chance(0.2) { 50 } else { 100 }
    if rng.chance(0.3) { judge.opening_balances[0] = Points.units(rng.below(100_000)) }
  }

  with_groups(Docket.new(usual, docket.log), seed)
}

// The same court, with its redrawn cases counted.
pub fn with_redrawn(docket: Docket, seed: u64) -> Docket {
  with_groups(Docket.new(docket.rules, docket.log, counts_redrawn: true), seed)
}

fn with_groups(take docket: Docket, seed: u64) -> Docket {
  docket.form_groups(any_keys(docket, seed), 1 + Int(seed % 2))
  docket
}

// Made-up keys, for up to three `--by`.
pub fn any_keys(docket: Docket, seed: u64) -> List<Keys> {
  var rng = random.new(~seed)
  List.filled_by(rng.below(4), _ => {
    count = rng.between(1, 5)
    Keys {
      names: ["party"],
      distinct: List.filled_by(count, n => [concat(["p{count - n}"])]),
      ids: List.filled_by(docket.size(), _ => if rng.chance(0.8) {
        u32(rng.below(count))
      } else {
        none
      }),
    }
  })
}

fn court_of(edit rng: random.Rng, judge_count: Size) -> Docket {
  type_count = rng.between(1, 3)
  slow_after = any_points(edit rng)
  workload = Workload { slow_after, stop_after: slow_after + any_points(edit rng) }
  invented = Rules {
    case_types: List.filled_by(type_count, n => CaseType {
      name: "t{n}",
      weight: any_points(edit rng),
      pool: rng.below(2),
    }),
    judges: List.filled_by(judge_count, n => any_judge(edit rng, "J{n}", type_count)),
    pools: ["main", "other"],
    workload: if rng.chance(0.8) { workload } else { none },
    related_cases_add_workload: rng.chance(0.7),
  }

  var log = CaseLog {}
  for id in 0..rng.below(30) {
    log.numbers.push("{id}")
    log.filings.push(Filing {
      date: day(id),
      case_type: rng.below(type_count),
      recused: List.filled_by(rng.below(3) / 2, _ => rng.below(judge_count)),
    })

    log.cases.push(Case {
      filing: u32(id),
      judge: if rng.chance(0.9) { u32(rng.below(judge_count)) } else { none },
      follows: match rng.below(6) {
        0 => :before_log(u32(rng.below(judge_count)))
        1 | 2 if id > 0 => :in_log(u32(rng.below(id)))
        else => none
      },
    })
  }

  Docket.new(invented, log)
}

fn any_judge(edit rng: random.Rng, code: Str, type_count: Size) -> Judge {
  Judge {
    code,
    share: if rng.chance(0.5) { 100 } else { rng.between(1, 100) },
    hears: List<Size>.filled_by(type_count, id => id).filter(_ => rng.chance(0.8)),
    leave: List.filled_by(rng.below(3), _ => {
      start = rng.below(30)
      Leave { from: day(start), to: day(start + rng.below(8)), make_up: rng.chance(0.3) }
    }),
    opening_balances: [any_points(edit rng), any_points(edit rng)],
  }
}

// Whole points are common, so that leads often tie with each other and with the limits.
fn any_points(edit rng: random.Rng) -> Points {
  Points.units(if rng.chance(0.7) { 100 * rng.below(4) } else { rng.below(400) })
}

fn day(number: Int) -> Date { Date.from_day_number(20_454 + number) }
