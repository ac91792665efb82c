// The examples in README.md.
import server/scenarios { run_command }
import ./main { expect_fill, limits, with_tool }

const example: [u8] = embed "../example.txt"

test "the example gets the findings that README.md shows" with scenarios {
  with_tool(() => {
    findings = """
      WRONG DOOR  key "Cleaner" (55263) opens "Front door"
      STEEP CUT   key "Store" (37263) steps by 5 between pins 2 and 3 (the most is 4)
      FAIL: 1 wrong door, 1 steep cut and 0 thin wafers in 4 keys and 4 locks
      """
    outcome = run_command("- {limits}", input: example)
    expect outcome.exit_code == 1 and outcome.stdout.ends_with("\n\n{findings}\n")
  })
}

test "a lost key is replaced and a floor is added as README.md shows" with scenarios {
  with_tool(() => {
    options = "--max-step 5 --fill 1-7"
    lost = """
      pins: 5
      key Master: 35243
      key Store: 37263
      key Lost: 55443
      key Office: 5????
      lock Office: Master, Office
      lock Store room: Master, Store
      lock Front door: Master, Office, Store
      """
    expect_fill(options, lost, [("5????", "51211")])

    floor = """
      key Floor 2: 7?243
      key 201: 7????
      key 202: 7????
      lock Room 201: Master, Floor 2, 201
      lock Room 202: Master, Floor 2, 202
      """
    changes = [("7?243", "72243"), ("201: 7????", "201: 72215"), ("202: 7????", "202: 72246")]
    expect_fill(options, "{lost.replace("5????", "51211")}\n{floor}", changes)
  })
}
