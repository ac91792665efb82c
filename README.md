# keycheck

Checks a master key schedule before any key is cut. It names each key that opens a wrong door, each key whose neighboring cuts are too far apart, and each lock that needs too thin a master wafer. It also accounts for every combination that each lock accepts.

    stet build
    tmp/main example.txt --max-step 4 --min-wafer 2

- `--max-step` is the most that neighboring cuts may differ by, and `--min-wafer` is the thinnest wafer allowed. Both are required, and are counted in depths. A value exactly at a limit is allowed.
- `--list` also prints every combination of each lock.
- `-` in place of the file reads standard input.

It exits with 0 if the schedule passes, 1 if it fails, 2 if the schedule or the command line is unreadable or incomplete, and 3 if the report couldn't be written.

## The schedule
This is example.txt:

    # A small shop
    pins: 5

    key Master: 35243
    key Office: 55443
    key Store: 37263
    key Cleaner: 55263

    lock Office: Master, Office
    lock Store room: Master, Store
    lock Front door: Master, Office, Store
    lock Closet: Master, Cleaner

A schedule has one `pins` line, a `key` line with each key's cuts, and a `lock` line with the keys that are meant to open each lock, in any order. If a depth is over 9, put spaces between the cuts, as in `3 5 10 4 3`. A comment takes a whole line.

If any line is unreadable or incomplete, each such line is reported and nothing is checked.

## The report
    ...
    lock "Front door"
      depths        [3 5] [5 7] [2 4] [4 6] 3
      combinations  16: 3 intended, 1 wrong, 12 unlisted

    lock "Closet"
      depths        [3 5] 5 2 [4 6] 3
      combinations  4: 2 intended, 0 wrong, 2 unlisted

    WRONG DOOR  key "Cleaner" (55263) opens "Front door"
    STEEP CUT   key "Store" (37263) steps by 5 between pins 2 and 3 (the most is 4)
    FAIL: 1 wrong door, 1 steep cut and 0 thin wafers in 4 keys and 4 locks

`depths` shows what the lock accepts at each pin, with brackets where it has wafers. Any choice of one depth per pin opens it. Each such combination is *wrong* if a listed key that shouldn't open the lock is cut to it, *intended* if only the lock's own keys are, and otherwise *unlisted*. Unlisted combinations don't fail a schedule, but a key that's cut to one later will open that door.

## What's proved
For every schedule as it was read, and any limits:
- The wrong doors that are found are exactly those that a listed key opens and isn't meant to.
- The steep cuts and thin wafers that are found are exactly those that break your limits.
- Each lock's depths are just those of its intended keys, and each of those keys opens it.
- The check passes only a schedule that has none of those three faults, and fails only one that has some.
- A lock's total is the product of its numbers of depths, and its three counts add up to that.
- The stepping behind `--list` starts at a lock's first combination, and never skips, repeats or makes one up.
- The check never passes a schedule that the reader refused. One that the reader accepts has a key or a lock for each line, apart from blanks, comments and the `pins` line.

## What's only tested, or checked as it runs
- Reading names and depths from the text, and refusing each kind of bad line, is tested.
- Sorting combinations into intended, wrong and unlisted, printing the report and choosing the exit code are tested, against a model that tries every possible bitting on small schedules.
- That every key has one cut per pin, and that every lock names real keys, is checked again on each run before the schedule is used.
- A schedule of 4,097 keys and 4,097 locks is tested. Every key is tried in every lock, so 30,000 of each take about 5 seconds.
