// Generated schedules, whose answers come from the slow models.
import random
import server/scenarios { CommandResult, run_command }
import ./fill_model { Plan }
import ./main { refusal_for, with_tool }
import ./model { Building }
import ./untidy { Slip }

fn options_for(building: Building) -> Text {
  "- --max-step {building.max_step} --min-wafer {building.min_wafer}"
}

fn expect_refused_at(building: Building, input: Str, line_number: Int) {
  errors = refusal_for(options_for(building), input: input)
  expect errors.count("keycheck: line {line_number}: ") == 1
}

// One seed gives a schedule the same notes before and after it's filled.
fn noted(schedule: Str, seed: u64) -> Text {
  var rng = random.new(seed)
  untidy.with_notes(schedule.split('\n').list(), edit rng).join("\n")
}

test "the whole report matches a model, however the schedule is typed" (
  building: Building,
  seed: u64,
) with scenarios {
  set_time_limit(120s)
  var rng = random.new(seed)
  input = untidy.file(untidy.lines(building, edit rng), edit rng)
  exit_code = if building.passes() { 0 } else { 1 }
  with_tool(() => {
    expect run_command(options_for(building), input: input)
      == CommandResult { exit_code, stdout: building.report(has_list: false) }
    expect run_command("{options_for(building)} --list", input: input)
      == CommandResult { exit_code, stdout: building.report(has_list: true) }
  })
}

test "any schedule is refused for one slip in an entry, or a repeat of it" (
  building: Building,
  seed: u64,
) with scenarios {
  set_time_limit(120s)
  var rng = random.new(seed)
  lines = untidy.lines(building, edit rng)
  var at = rng.below(lines.size)
  while not untidy.is_entry(lines[at]) { at += 1 }  // The last line is always one.

  with_tool(() => {
    for slip in Slip.all {
      spoiled = lines[..at] + [slip.applied_to(lines[at])] + lines[at + 1..]
      expect_refused_at(building, untidy.file(spoiled, edit rng), at + 1)
    }

    expect_refused_at(building, untidy.file(lines + [lines[at]], edit rng), lines.size + 1)
  })
}

test "--fill matches a model, and what it fills in passes the check" (seed: u64) with scenarios {
  set_time_limit(120s)
  var plan = Plan.from_seed(seed)
  options = "- --max-step {plan.max_step} --min-wafer {plan.min_wafer}"
  with_tool(() => {
    outcome =
      run_command("{options} --fill {plan.low}-{plan.high}", input: noted(plan.text(), seed))
    if plan.has_fault() {
      expect outcome.exit_code == 1 and outcome.stdout == "" and outcome.stderr != ""
      labels = plan.complete().sum(key => outcome.stderr.count(plan.label(key)))
      expect labels == outcome.stderr.count("key \"")
    } else if plan.fill() is some(key) {
      stderr = "keycheck: no safe bitting for key \"K #{key}\"\n"
      expect outcome == CommandResult { exit_code: 1, stdout: noted(plan.text(), seed), stderr }
    } else {
      expect outcome == CommandResult { stdout: noted(plan.text(), seed) }
      expect run_command(options, input: outcome.stdout).exit_code == 0
    }
  })
}
