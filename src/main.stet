// keycheck FILE --max-step N --min-wafer N
import cli
import io
import system
import ./audit { Audit }
import ./reader
import ./report
import ./schedule { Depth, Limits }

// Checks a master key schedule for keys that open the wrong doors, steep cuts and thin wafers.
// FILE, or - for standard input, has lines such as "pins: 5", "key Master: 13542" and
// "lock Office: Master, A1". Exits with 0 if it passes, 1 if it fails and 2 if it's unreadable.
data Options {
  file: cli.FileOrDash,
  max_step: Depth,   // the most that a key's neighboring cuts may differ by
  min_wafer: Depth,  // the thinnest master wafer allowed, in depths
  list: Bool,        // list every combination that each lock accepts
}

Options is cli.Cli { file as "FILE" }

table Outcome | exit_code: u8 {
  passed      | 0
  failed      | 1
  unreadable  | 2
  report_lost | 3
}

fn print_error(message: Str) { Log.line("keycheck: {system.unquoted_line(message)}") }

fn print_problems(problems: [reader.Problem]) {
  for problem in problems {
    place = if problem.line is some(number) { "line {number}: " } else { "" }
    print_error("{place}{problem.mistake.message()}")
  }

  print_error("FAIL: the schedule is unreadable or incomplete, so nothing was checked")
}

fn check(text: Str, limits: Limits, lists_combinations: Bool) -> Outcome {
  claim if result == :passed {
    any reader.read_schedule(given) returned parsed { given == text and parsed.is_sound(limits) }
  }

  claim if result == :failed {
    any reader.read_schedule(given) returned parsed {
      given == text and not parsed.is_sound(limits)
    }
  }

  claim (result == :unreadable) == reader.read_schedule failed _

  // The report is given this very schedule's findings, under the user's limits.
  claim before report.write(shown, shown_limits, findings, _, _) {
    (any reader.read_schedule(given) returned parsed { given == text and identical(parsed, shown) })
      and shown_limits == limits
      and findings == Audit.of(shown, limits)
  }

  // There's no verdict without the whole report, down to the last bytes in the output's buffer.
  claim if result is :passed | :failed { report.write returned _ and io.with_stdout returned _ }

  schedule = reader.read_schedule(text) catch unreadable {
    print_problems(unreadable.problems)
    return :unreadable
  }

  var passes = false
  io.with_stdout(add => {
    audit = Audit.of(schedule, limits)
    report.write(schedule, limits, audit, lists_combinations, add)
    passes = audit.passes()
  }) catch e {
    print_error("the report is incomplete: {e}")
    return :report_lost
  }

  if passes { :passed } else { :failed }
}

fn main() -> u8 {
  // Apart from --help, only a schedule that passes exits with 0.
  claim if result == 0 { check returned :passed or cli.report called }

  // Each limit is the one that the user gave for it.
  claim before check(_, used, _) {
    any cli.read<Options>(_) returned given {
      used.max_step == given.max_step and used.min_wafer == given.min_wafer
    }
  }

  options = cli.read<Options>("keycheck", reject_repeats: true) catch e { return cli.report(e) }
  input = io.reader_or_stdin(options.file.path()).read_all() catch e {
    print_error("{e}")
    return Outcome.unreadable.exit_code
  }

  limits = Limits { max_step: options.max_step, min_wafer: options.min_wafer }
  check(input.utf8_lossy(), limits, options.list).exit_code
}
