// Schedules that are unreadable or incomplete.
import server/scenarios { CommandResult, run_command }
import ./main { limits, refusal_for, sound, with_tool }

test "an unreadable schedule gets its problems and no report" with scenarios {
  with_tool(() => {
    errors = """
      keycheck: line 2: this line isn't UTF-8 text
      keycheck: line 3: this key has 2 cuts, but the locks have 3 pins
      keycheck: the schedule has no "lock" line
      keycheck: FAIL: the schedule is unreadable or incomplete, so nothing was checked

      """
    input = concat(["pins: 3\nkey ", [0xff], ": 123\nkey B: 12\n"])
    expect run_command("- {limits}", input: input) == CommandResult { exit_code: 2, stderr: errors }
    expect run_command("x {limits}")
      == CommandResult { exit_code: 2, stderr: "keycheck: \"x\": no such file or folder\n" }
  })
}

test "a key or a lock whose name can't be seen is incomplete" with scenarios {
  with_tool(() => {
    for kind, value in Map.of_pairs([("key", "111"), ("lock", "Master")]) {
      errors = refusal_for("- {limits}", input: "{sound}\n{kind} \u{200b}: {value}")
      expect errors.starts_with("keycheck: line 7: this {kind} has no name\n")
    }
  })
}

test "a key with only its first cut isn't taken for a run of digits" with scenarios {
  with_tool(() => {
    start = "pins: 2\nkey Master: 10 8\nkey A: 12 10\nlock Office: Master, A"
    expect run_command("- {limits}", input: "{start}\nkey Lost: 12 8").exit_code == 1

    errors = refusal_for("- {limits}", input: "{start}\nkey Lost: 12")
    expect errors.starts_with("keycheck: line 5: ")
  })
}

test "a sound schedule is refused if any one of its entries is cut short" with scenarios {
  with_tool(() => {
    lines = sound.lines()
    for index, line in lines {
      for size in 1..line.size {
        // This is a complete entry, for a lock with one key fewer.
        if line[..size].ends_with(": Master") { continue }

        input = lines[..index].join("\n") + "\n{line[..size]}\n" + lines[index + 1..].join("\n")
        expect refusal_for("- {limits}", input: input) != ""
      }
    }
  })
}

test "a run that could be one cut is told to use spaces" with scenarios {
  with_tool(() => {
    input = "pins: 2\nkey M: 10 8\nkey Lost: 12\nlock Hall: M\n"
    expect refusal_for("- {limits}", input: input).contains("put spaces between the cuts")
  })
}
