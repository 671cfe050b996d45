// lottery RULES LOG
import cli
import io
import system
import ./case_log { Case }
import ./docket { Docket }
import ./rules { Rules }

// Reruns a court's assignment of cases, to see whether any judge's share is really unusual.
data Options {
  rules: cli.File,  // the court's rules, in JSON
  log: cli.File,    // its log of cases, in CSV
}

Options is cli.Cli { rules as "RULES", log as "LOG" }

const bad_input: u8 = 2

type BadInput { message: Text }

fn read_rules(file: cli.File) -> Rules {
  source = io.read(file.path()) catch e { fail BadInput { message: e.unquoted() } }
  rules.parse(source) catch e { fail BadInput { message: "{file.text()}: {e}" } }
}

fn read_log(file: cli.File, court: Rules) -> List<Case> {
  source = io.read_text(file.path()) catch e { fail BadInput { message: e.unquoted() } }
  case_log.parse(source, court) catch e { fail BadInput { message: "{file.text()}: {e}" } }
}

fn report_error(exit_code: u8, message: Str) -> u8 {
  io.report(exit_code, "lottery: {system.unquoted_line(message)}")
}

fn main() -> u8 {
  options = cli.read<Options>("lottery") catch e { return cli.report(e) }
  court = read_rules(options.rules) catch e { return report_error(bad_input, e.message) }
  cases = read_log(options.log, court) catch e { return report_error(bad_input, e.message) }
  docket = Docket.new(court, cases)
  Console.print("{docket.entries.count(entry => entry.is_evidence())} of {cases.size} are evidence")
  0
}
