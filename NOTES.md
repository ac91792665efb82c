# Notes

## Rules that must always hold
1. Every listed key that opens a wrong door is named along with that door, and no key is accused of a door that it can't open or is meant to open.
2. Every combination that a lock accepts is accounted for, exactly once.
3. A key is flagged wherever its neighboring cuts differ by more than my allowed step, and nowhere else.
4. A lock is flagged wherever it would need a wafer thinner than my minimum, and nowhere else.
5. A schedule with an unreadable or incomplete entry never passes.
6. A readable schedule passes exactly when it has no wrong door, no step that's too large and no wafer that's too thin.
7. When `--fill` exits with 0, the schedule that it printed passes the ordinary check under the same limits.
8. Each filled key has its lowest safe bitting, and I'm told that a key has none only when that's true.
9. `--fill` changes nothing that I wrote, except the `?` cuts.
10. Nothing in a note is ever taken for a cut, for the number of pins or for one of a lock's keys.
11. A key's name in a lock's list is never cut short and taken for another key.

## Other rules
These are the ones that neither SPEC.md nor README.md gives.

### Reading a schedule
- A schedule has to be UTF-8, with no control characters but tabs, even in its comments and notes. Marks that change the direction of text count as control characters, and the replacement character U+FFFD counts as damage.
- A schedule is refused if it has no key or no lock, two keys or two locks with one name, or a second `pins` line. So is a lock that lists no keys, or lists one twice.
- Each bad line is reported once, for the first mistake that's found in it. A `pins`, `key` or `lock` line with a lone `#` before its first colon is told that a colon may be missing, whatever else is wrong with its name. A line that starts with any other word isn't an entry.
- A depth is a whole number from 0. In a one-pin schedule, `12` is a single cut.
- Only an ordinary space or a tab lets a `#` start a note. A no-break space or a wide space doesn't.

### Names
- Names match whatever their case, spacing and invisible characters, so `Grand Master` and `grand  master` are one key. A character that's drawn as a blank, such as blank braille, is a space. The Turkish ı and İ don't match I and i. A key and a lock can share a name.
- A name needs a character that can be seen, so one that has only zero-width spaces, blank fillers or bare accents counts as missing. No name can have a colon, and a key's name can't have a comma.
- A key whose cuts are unreadable still counts when deciding whether a `#` is part of a name.

### The check and its report
- A key that no lock names is complete. It's checked like any other key, and the report points it out.
- Two keys may have the same cuts. They count as one combination, and each opens the other's doors.
- Pins are numbered from 1, in the order that the cuts are written.
- Only listed keys are held to the allowed step. An unlisted combination is counted even if it's too steep to cut.
- Only a key's depth over 9 puts spaces in printed bittings. A leading zero or a `--fill` range doesn't, even where it gets a run of digits refused.

### Filling
- A fault among the complete keys stops `--fill` even if no key is open.
- A lock whose keys are all still open accepts nothing until one of them is filled.
- The cuts that I wrote in an open key count toward its safety, and toward the rules on spaces. So `111??` has no safe bitting, and with two pins, `10 ?` means that `35` and `3?` need spaces, and puts spaces in the fault lines.
