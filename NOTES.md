# Notes

## Open questions about the spec
- **Does an unplanned combination fail a schedule?** Here it doesn't, unless a listed key is cut to it. Almost every master-keyed lock accepts some, so no schedule would pass. "Accounted for" is taken to mean that the report gives each lock's accepted depths, counts its combinations as intended, wrong or unlisted, and lists every one on request.
- **Is a key that no lock names an incomplete entry?** Here it isn't, since that's how to check that a lost or retired key opens nothing. It's checked like any other key, and the report points it out.
- **Are there depth limits besides the step and the wafer?** The spec gives no shallowest or deepest cut, so none is checked.
- **Can one schedule mix locks with different numbers of pins?** Here it can't, since the spec doesn't say how a longer key sits in a shorter lock.
- **Should the format guard against a schedule that's cut short?** Here it passes if what's left is well formed, as when a file loses its last lines, or a lock loses its last key. Likewise `10 5` cut to `10` reads as the cuts 1 and 0, in a two-pin schedule with no other two-digit cut. A required `end` line would catch a short file, and always requiring spaces would catch a lost cut, but existing schedules would have to change.
- **Should names that only look alike be refused?** Here a Latin and a Cyrillic A are different names, as O and 0 are. If a schedule has a key of each name, a lock can list the wrong one and the report won't show it. Allowing only one alphabet in a schedule would stop the first, but would also refuse some honest schedules.

## Rules that must always hold
1. Every listed key that opens a wrong door is named along with that door, and no key is accused of a door that it can't open or is meant to open.
2. Every combination that a lock accepts is accounted for, exactly once.
3. A key is flagged wherever its neighboring cuts differ by more than my allowed step, and nowhere else.
4. A lock is flagged wherever it would need a wafer thinner than my minimum, and nowhere else.
5. A schedule with an unreadable or incomplete entry never passes.
6. A readable schedule passes exactly when it has no wrong door, no step that's too large and no wafer that's too thin.

## Other rules
- Names match whatever their case, spacing and invisible characters, so `Grand Master` and `grand  master` are one key. A character that's drawn as a blank, such as blank braille, is a space. The Turkish ı and İ don't match I and i. A key and a lock can share a name.
- A name needs a character that can be seen. One that has only zero-width spaces, blank fillers or bare accents counts as missing.
- No name can have a colon, and a key's name can't have a comma.
- Two keys or two locks with one name, a second `pins` line, and a key that's listed twice for one lock are all refused.
- A schedule with no key or no lock is incomplete, and so is a lock with no keys.
- A schedule has to be UTF-8, with no control characters but tabs, even in its comments. Marks that change the direction of text count as control characters, and the replacement character U+FFFD counts as damage.
- Two keys may have the same cuts. They count as one combination, and each opens the other's doors.
- A depth is a whole number from 0. In a one-pin schedule, `12` is a single cut.
- Pins are numbered from 1, in the order that the cuts are written.
- A wafer's thickness is the difference between two neighboring depths that a lock accepts at one pin.
- Only listed keys are held to the allowed step. An unlisted combination is counted even if it's too steep to cut.
- Each bad line is reported once, for the first mistake that's found in it.
