// keycheck FILE --max-step N --min-wafer N [--list | --fill LOW-HIGH]
import cli
import io
import system
import unix { Stderr }
import ./audit { Audit }
import ./draft { Draft, Range }
import ./fill { Filling }
import ./reader
import ./report
import ./rewrite
import ./rules
import ./schedule { Depth, Limits, Schedule }

// Checks a master key schedule for keys that open the wrong doors, steep cuts and thin wafers.
// FILE, or - for standard input, has lines such as "pins: 5", "key Master: 13542" and
// "lock Office: Master, A1". Exits with 0 if it passes, 1 if it fails and 2 if it's unreadable.
data Options {
  file: cli.FileOrDash,
  max_step: Depth,   // the most that a key's neighboring cuts may differ by
  min_wafer: Depth,  // the thinnest master wafer allowed, in depths
  list: Bool,        // list every combination that each lock accepts
  fill: Range?,      // print the schedule with each ? cut replaced by a safe depth in this range
} where not list or fill is none, "--fill can't be used with --list"

Options is cli.Cli { file as "FILE", fill as "--fill LOW-HIGH" }

table Outcome | exit_code: u8 {
  passed      | 0
  failed      | 1
  unreadable  | 2
  output_lost | 3
}

fn print_error(message: Str) { Log.line("keycheck: {system.unquoted_line(message)}") }

fn print_problems(problems: [reader.Problem]) {
  for problem in problems {
    place = if problem.line is some(number) { "line {number}: " } else { "" }
    print_error("{place}{problem.mistake.message()}")
  }

  print_error("FAIL: the schedule is unreadable or incomplete, so nothing was checked")
}

fn check(text: Str, limits: Limits, lists_combinations: Bool) -> Outcome {
  claim if result == :passed {
    any reader.read_schedule(given) returned parsed { given == text and parsed.is_sound(limits) }
  }

  claim if result == :failed {
    any reader.read_schedule(given) returned parsed {
      given == text and not parsed.is_sound(limits)
    }
  }

  claim (result == :unreadable) == reader.read_schedule failed _

  // The report is given this very schedule's findings, under the user's limits.
  claim before report.write(shown, shown_limits, findings, _, _) {
    (any reader.read_schedule(given) returned parsed { given == text and identical(parsed, shown) })
      and shown_limits == limits
      and findings == Audit.of(shown, limits)
  }

  // There's no verdict without the whole report, down to the last bytes in the output's buffer.
  claim if result is :passed | :failed { report.write returned _ and io.with_stdout returned _ }

  schedule = reader.read_schedule(text) catch unreadable {
    print_problems(unreadable.problems)
    return :unreadable
  }

  var passes = false
  io.with_stdout(add => {
    audit = Audit.of(schedule, limits)
    report.write(schedule, limits, audit, lists_combinations, add)
    passes = audit.passes()
  }) catch e {
    print_error("the report is incomplete: {e}")
    return :output_lost
  }

  if passes { :passed } else { :failed }
}

// Keys will be cut from the very text that --fill prints, so that gets the ordinary check too.
fn passes_check(text: Str, limits: Limits) -> Bool {
  claim if result {
    any reader.read_schedule(given) returned parsed { given == text and parsed.is_sound(limits) }
  }

  schedule = reader.read_schedule(text) catch _ { return false }
  Audit.of(schedule, limits).passes()
}

fn print_schedule(text: Str) {
  claim if succeeds { io.printed() == text }

  io.with_stdout(add => add(text))
}

// Prints the schedule's faults on standard error, and returns whether it has any.
fn report_any_faults(schedule: Schedule, limits: Limits) -> Bool {
  claim result == not schedule.is_sound(limits)

  audit = Audit.of(schedule, limits)
  report.write_faults(schedule, limits, audit, bytes => { _ = Stderr.write(bytes) })
  not audit.passes()
}

// Prints the user's text as far as it's filled, and names the key that filling stopped at, if any.
fn print_filling(text: Str, written: Draft, filling: Filling, limits: Limits) -> Outcome {
  filled = rewrite.filled_text(text, written, filling.bittings)
  if filling.stuck is none and not passes_check(filled, limits) {
    panic("the filled schedule doesn't pass the check")
  }

  print_schedule(filled) catch e {
    print_error("the filled schedule is incomplete: {e}")
    return :output_lost
  }

  key = filling.stuck else return :passed
  print_error("no safe bitting for key \"{written.keys[key].name}\"")
  :failed
}

fn fill_in(text: Str, range: Range, limits: Limits) -> Outcome {
  claim if result == :unreadable { reader.read_draft failed _ }

  // What's filled is the user's own text, from the user's range and under the user's limits.
  claim before Filling.of(used, used_range, used_limits) {
    (any reader.read_draft(given, _) returned parsed { given == text and identical(parsed, used) })
      and used_range == range
      and used_limits == limits
  }

  claim before rewrite.filled_text(given, used, bittings) {
    given == text
      and any Filling.of(parsed, _, _) returned chosen {
        identical(parsed, used) and chosen.bittings == bittings
      }
  }

  claim before print_schedule(shown) {
    any rewrite.filled_text(_, _, _) returned output { shown == output }
  }

  // It only passes with every key filled, and once it has printed a text that passes the check.
  claim if result == :passed {
    any Filling.of(_, _, _) returned chosen { chosen.stuck is none }
  }

  claim if result == :passed {
    any print_schedule(shown) returned _ {
      any passes_check(checked, used) returned true { checked == shown and used == limits }
    }
  }

  // It only fails for a fault in the complete keys, or for a key that has no safe bitting.
  claim if result == :failed {
    (any reader.read_draft(given, _) returned parsed {
      given == text and not rules.is_sound(parsed, parsed.bittings(), limits)
    }) or any Filling.of(_, _, _) returned chosen { chosen.stuck is not none }
  }

  written = reader.read_draft(text, range) catch unreadable {
    print_problems(unreadable.problems)
    return :unreadable
  }

  if report_any_faults(written.complete_part(), limits) { return :failed }

  print_filling(text, written, Filling.of(written, range, limits), limits)
}

fn main() -> u8 {
  // Apart from --help, only a schedule that passes exits with 0.
  claim if result == 0 {
    check returned :passed or fill_in returned :passed or cli.report called
  }

  // Each limit is the one that the user gave for it.
  claim before check(_, used, _) {
    any cli.read<Options>(_) returned given {
      used.max_step == given.max_step and used.min_wafer == given.min_wafer
    }
  }

  claim before fill_in(_, range, used) {
    any cli.read<Options>(_) returned given {
      given.fill == range and used.max_step == given.max_step and used.min_wafer == given.min_wafer
    }
  }

  options = cli.read<Options>("keycheck", reject_repeats: true) catch e { return cli.report(e) }
  input = io.reader_or_stdin(options.file.path()).read_all() catch e {
    print_error("{e}")
    return Outcome.unreadable.exit_code
  }

  limits = Limits { max_step: options.max_step, min_wafer: options.min_wafer }
  text = input.utf8_lossy()
  if options.fill is some(range) { return fill_in(text, range, limits).exit_code }
  check(text, limits, options.list).exit_code
}
