// The tests here and in main_*.tests run the real main on a simulated machine. This file has what
// they share, and then the tests of the command line and of a closed output.
import server/scenarios { CommandResult, run_command, start_command }

pub const limits = "--max-step 4 --min-wafer 2"

pub const sound = """
  pins: 3
  key Master: 135
  key A: 335
  key B: 155
  lock Office: Master, A
  lock Store: Master, B
  """

pub const unsound = """
  pins: 3
  key Master: 135
  key A: 335
  key B: 155
  key C: 355
  key D: 2 10 5
  key Lost: 335
  lock Front door: A, B
  lock Store: Master, C, D
  """

pub fn with_tool(scene: fn()) {
  scenarios.run(main, autostart: false, files: [("sound", sound), ("unsound", unsound)], scene)
}

// Expects the command to exit with 2 and print nothing, and returns its standard error.
pub fn refusal_for(arguments: Str, input: [u8] = []) -> Text {
  outcome = run_command(arguments, input: input)
  expect outcome.exit_code == 2 and outcome.stdout == ""
  outcome.stderr
}

// Expects --fill to turn `schedule` into the same text with these lines in place of its open keys.
pub fn expect_fill(options: Str, schedule: Str, changes: [(Str, Str)], stuck_at: Str? = none) {
  var stdout = Text(schedule)
  for (open, filled) in changes { stdout = stdout.replace(open, filled) }

  expected = if stuck_at is some(name) {
    CommandResult { exit_code: 1, stdout, stderr: "keycheck: no safe bitting for key \"{name}\"\n" }
  } else {
    CommandResult { stdout }
  }

  expect run_command("- --min-wafer 2 {options}", input: schedule) == expected
}

test "the limits are the user's" with scenarios {
  with_tool(() => {
    expect run_command("sound --max-step 3 --min-wafer 2").exit_code == 1
    expect run_command("sound --max-step 4 --min-wafer 3").exit_code == 1
  })
}

test "each limit has to be given once, as a whole number" with scenarios {
  with_tool(() => {
    for options in [
      "--max-step 4",
      "--min-wafer 2",
      "--max-step -1 --min-wafer 2",
      "--max-step 4 --min-wafer 1.5",
      "{limits} --max-step 9",
    ] {
      expect refusal_for("sound {options}") != ""
    }
  })
}

test "--fill needs one range of whole numbers, and can't go with --list" with scenarios {
  with_tool(() => {
    for range in [
      "", "5", "7-1", "1-", "-7", "-1-7", "1--7", "+1-7", "1-7-9", "1.5-7", "a-z", "1-7 --list",
      "1-7 --fill 1-7",
    ] {
      expect refusal_for("sound {limits} --fill {range}").contains("--fill")
    }

    input = "pins: 3\nkey M: 135\nkey A: ???\nlock Hall: M, A\n"
    expect refusal_for("- {limits} --list --fill 1-7", input: input).contains("--list")
    expect run_command("sound {limits} --fill 4-4").exit_code == 0
  })
}

test "a reader that goes away ends the tool with 141" with scenarios {
  with_tool(() => {
    process = start_command("sound {limits}")
    process.close_output()
    expect process.wait_for_exit(1m) == 141
  })
}

test "a reader that goes away ends --fill with 141" with scenarios {
  with_tool(() => {
    process = start_command("sound {limits} --fill 1-7")
    process.close_output()
    expect process.wait_for_exit(1m) == 141
  })
}
