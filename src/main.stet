// lottery RULES LOG
import cli
import io
import parallel
import system
import ./audit { Audit }
import ./case_log { CaseLog }
import ./chance { Chance, Level }
import ./counts { Counts }
import ./counts_csv
import ./docket { Docket }
import ./groups { MinCases }
import ./keys { Keys }
import ./lanes
import ./log_file { LogReader, ReadError }
import ./model
import ./plain
import ./report
import ./review { Review }
import ./rules { Rules }
import ./script { Script }
import ./tally { Tally }

// `--plain` never runs the lanes. If it did, the scripts would compare them with themselves.
claim before lanes.replay(_, _, _) {
  any cli.read<Options>(_, _, _, _, _) returned options { not options.plain }
}

// Reruns a court's assignment of cases, to see whether any judge's share is really unusual.
data Options {
  rules: cli.File,  // the court's rules, in JSON
  log: cli.File,    // its log of cases, in CSV
  // how many times to replay the year. By default it's twice the shares compared, divided by the
  // level, but from 10,000 to 200,000. A number that you give is used as it is
  replays: Replays?,
  seed: u64 = 1,        // the same seed gives the same replays
  level: Level = 0.05,  // the accepted chance of calling any honest share unusual
  // also compare the shares of the cases that have the same NAME, which is a column of the log, or
  // month, or several joined by +, as in month+type
  by: List<Text>,
  min_cases: MinCases = 5,  // compare only the groups that have this many drawn cases
  // also use a related case as evidence if it was redrawn, because its earlier case's judge isn't
  // eligible for it. Choose this before you look
  redrawn: Bool,
  counts: Bool,  // print every replay's counts as CSV, in place of the report
  plain: Bool,   // use the slow, plain version, which gives the same counts
}
  // Otherwise even a rigged court couldn't be accused. The default is enough for any level.
  where counts
      or replays is not some(given)
      or Chance { as_odd: 1, runs: Int(given) + 1 }.is_within(level),
    "with so few replays, no share could be unusual at this level",
    by.all(names => not keys.names_in(names).has("judge")),
    "--by can't name judge, since groups made by the outcome would accuse an honest court"

Options is cli.Cli { rules as "RULES", log as "LOG", by as "--by NAME" }

type Replays = u32 where it >= 1

const max_group_shares = 10_000

const found_something: u8 = 1
const bad_input: u8 = 2
const lost_output: u8 = 3
const undecided: u8 = 4

type BadInput { message: Text }

fn read_rules(file: cli.File) -> Rules {
  source = io.read(file.path()) catch e { fail BadInput { message: e.unquoted() } }
  rules.parse(source) catch e { fail BadInput { message: "{file.text()}: {e}" } }
}

fn read_in_chunks(path: Path, court: Rules, by: [Text]) -> (CaseLog, List<Keys>) {
  file = io.open(path)
  stat = file.stat()
  var reader = LogReader.new(court, by, stat.size)
  if stat.kind is not :file {
    file.read_with(chunk => reader.add(chunk))
    return reader.finish()
  }

  file.fail_if_changed(() => file.read_with(chunk => reader.add(chunk))) catch e {
    if e is not io.Error { reason: :changed | :busy, .. } { fail e }

    // Parts of two exports mustn't pass for one log. `io.read` waits for the file to hold still.
    reader = LogReader.new(court, by, 0)
    reader.add(io.read(path))
  }

  reader.finish()
}

fn read_log(file: cli.File, court: Rules, by: [Text]) -> (CaseLog, List<Keys>) {
  path = file.path()
  (log, all_keys) = read_in_chunks(path, court, by) catch e {
    message: Text = match e {
      io.Error(reason) => reason.unquoted()
      ReadError(:not_utf8) => io.error(path, :not_utf8).unquoted()
      ReadError(:mistake(mistake)) => "{file.text()}: {mistake}"
    }

    fail BadInput { message }
  }

  // A failed export mustn't get a clean report.
  if log.cases.is_empty() {
    fail BadInput { message: "{file.text()}: there are no cases" }
  }

  (log, all_keys)
}

fn read_docket(options: Options) -> Docket {
  // The groups are formed from the keys that were read for these options.
  claim if succeeds {
    any read_log(_, _, by) returned (_, found) {
      by == options.by
        and result.groups.are_formed(
          result.rules, result.log, result.candidates, found, options.min_cases,
        )
    }
  }

  claim if succeeds { result.groups.share_count() <= 10_000 }
  claim if succeeds { result.counts_redrawn == options.redrawn }

  for i, names in options.by {
    if options.by[..i].has(names) { fail BadInput { message: "--by {names} is given twice" } }
  }

  court = read_rules(options.rules)
  (log, all_keys) = read_log(options.log, court, options.by)
  var docket = Docket.new(court, log, counts_redrawn: options.redrawn)
  docket.form_groups(all_keys, options.min_cases)
  shares = docket.groups.share_count()
  if shares > max_group_shares {
    excess = "{shares.with_commas()} shares, and the limit is {max_group_shares.with_commas()}"
    fail BadInput { message: "the groups have {excess}. Use a larger --min-cases, or fewer --by" }
  }

  docket
}

fn replay_count(review: Review, options: Options) -> Size {
  claim if options.replays is some(given) { result == given } else { 10_000 <= result <= 200_000 }

  options.replays else audit.default_replays(review, options.level)
}

// The vector version has no use for the docket, so it's freed first.
fn replay_all(take docket: Docket, take script: Script?, count: Size, options: Options) -> Counts {
  proved require if script is some(ready) {
    ready.is_faithful() and identical(ready.docket, docket)
  }

  // Whichever version runs, the counts are the model's.
  claim result.packed == tally.replayed_tallies(docket, options.seed, count)

  if script is some(ready) {
    drop(docket)
    return lanes.replay(ready, options.seed, count)
  }

  if not options.plain {
    Log.line("lottery: the points are too large for the fast version, so this will take longer")
  }

  plain.packed_tallies(docket, options.seed, count)
}

// Returns the exit code.
fn run(options: Options) -> u8 {
  claim if succeeds and options.plain { plain.packed_tallies called }

  // Nor does the plain version stand in for the lanes without saying so.
  claim before plain.packed_tallies(_, _, _) { options.plain or Log.line called }

  // What's audited or printed is the model's counts, for the files that were read and this seed.
  claim before Audit.of(review, replays, level) {
    level == options.level and any read_docket(_) returned docket {
      are_results(review.actual, replays, docket, options)
    }
  }

  claim before Audit.of(review, _, _) {
    any read_docket(_) returned docket { identical(review, Review.of(docket)) }
  }

  claim before counts_csv.write(review, replays, _) {
    any read_docket(_) returned docket { are_results(review.actual, replays, docket, options) }
  }

  docket = read_docket(options)
  (review, script) = parallel.both_complete(
    () => Review.of(docket),
    () => if options.plain { none } else { Script.of(docket) },
  )

  count = replay_count(review, options)
  replays = replay_all(docket, script, count, options)
  if options.counts {
    io.with_stdout(add => counts_csv.write(review, replays, add))
    return 0
  }

  audit = Audit.of(review, replays, options.level)
  method = report.Method {
    replays: replays.size,
    seed: options.seed,
    level: options.level,
    by: options.by,
    counts_redrawn: options.redrawn,
  }

  io.with_stdout(add => add(report.text(audit, method)))
  if audit.has_findings() {
    found_something
  } else if audit.has_undecided_shares() {
    undecided
  } else {
    0
  }
}

spec fn are_results(actual: Tally, replays: Counts, docket: Docket, options: Options) -> Bool {
  actual == tally.tally_of(docket, model.logged(docket))
    and replays.packed
      == tally.replayed_tallies(docket, options.seed, replay_count(Review.of(docket), options))
}

fn report_error(exit_code: u8, message: Str) -> u8 {
  io.report(exit_code, "lottery: {system.unquoted_line(message)}")
}

fn main() -> u8 {
  options = cli.read<Options>("lottery") catch e { return cli.report(e) }
  run(options) catch e {
    match e {
      BadInput(input) => report_error(bad_input, input.message)
      io.Error(reason) => report_error(lost_output, "the output is incomplete: {reason.text()}")
    }
  }
}
