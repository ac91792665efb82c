# keycheck

keycheck is a terminal tool for a locksmith who is planning the keys for a building. It reads a *schedule*, which is a text file that lists the keys, the locks, and which keys are meant to open each lock. Before any key is cut, it names each key that would open a wrong door, each key whose neighboring cuts are too far apart, and each lock that would need too thin a wafer. It can also choose the cuts for new keys.

A key has one cut for each pin in a lock, and its row of cut depths, such as 35243, is its *bitting*. Where a lock's keys have different depths at a pin, a small spacer called a *master wafer* lets that pin accept both. The wafer is as thick as the difference between two neighboring depths there. The lock then opens for any *combination* of the depths that its pins accept, including mixtures that nobody planned. That's how a key comes to open a wrong door.

Some of this is proved, which means that the compiler has shown it to hold for every schedule. It's proved that the check finds exactly the wrong doors, steep cuts and thin wafers that a schedule has, and that each bitting that the tool chooses is the lowest that's safe by the rules under "Choosing cuts". Reading the file and the command line, deciding which names match, and printing the report are only tested. "What's proved" and "What's only tested", at the end of this page, have the details.

## Checking a schedule
The file example.txt has the schedule for a small shop:

    # A small shop
    pins: 5

    key Master: 35243
    key Office: 55443
    key Store: 37263
    key Cleaner: 55263

    lock Office: Master, Office
    lock Store room: Master, Store
    lock Front door: Master, Office, Store
    lock Closet: Master, Cleaner

Build the tool and check that schedule, from this folder:

    stet build
    tmp/main example.txt --max-step 4 --min-wafer 2

Those limits say that a key's neighboring cuts may differ by 4 at most, and that no wafer may be thinner than 2. The tool prints this report, and exits with 1 because the schedule fails:

    lock "Office"
      depths        [3 5] 5 [2 4] 4 3
      combinations  4: 2 intended, 0 wrong, 2 unlisted

    lock "Store room"
      depths        3 [5 7] 2 [4 6] 3
      combinations  4: 2 intended, 0 wrong, 2 unlisted

    lock "Front door"
      depths        [3 5] [5 7] [2 4] [4 6] 3
      combinations  16: 3 intended, 1 wrong, 12 unlisted

    lock "Closet"
      depths        [3 5] 5 2 [4 6] 3
      combinations  4: 2 intended, 0 wrong, 2 unlisted

    WRONG DOOR  key "Cleaner" (55263) opens "Front door"
    STEEP CUT   key "Store" (37263) steps by 5 between pins 2 and 3 (the most is 4)
    FAIL: 1 wrong door, 1 steep cut and 0 thin wafers in 4 keys and 4 locks

The findings come last. The cleaner's key was only meant for the closet, but each of its cuts matches one of the front door's keys, so it opens that door too.

Above them, `depths` shows what each lock accepts at each pin, with brackets where it has wafers. Any choice of one depth per pin opens it. Each such combination is *wrong* if a listed key that shouldn't open the lock is cut to it, *intended* if only the lock's own keys are, and otherwise *unlisted*. Unlisted combinations don't fail a schedule, but a key that's cut to one later will open that door.

## Filling in a new key
Write `?` for each cut that you want the tool to choose. In plan.txt, the office key has been lost. Its cuts stay in the schedule, under a name that no lock lists, so that it has to stay out of every door. A new key takes its place:

    pins: 5
    key Master: 35243
    key Store: 37263
    key Lost: 55443
    key Office: 5????
    lock Office: Master, Office
    lock Store room: Master, Store
    lock Front door: Master, Office, Store

This command chooses a depth from 1 to 7 for each `?`:

    tmp/main plan.txt --max-step 5 --min-wafer 2 --fill 1-7

It prints the same schedule with the new key's cuts filled in:

    pins: 5
    key Master: 35243
    key Store: 37263
    key Lost: 55443
    key Office: 51211
    lock Office: Master, Office
    lock Store room: Master, Store
    lock Front door: Master, Office, Store

To see how to pin the locks, save that schedule and check it. Always save it to a new file, since the shell would empty plan.txt before it's read.

    tmp/main plan.txt --max-step 5 --min-wafer 2 --fill 1-7 > tmp/filled.txt
    tmp/main tmp/filled.txt --max-step 5 --min-wafer 2

Cut the new key, and repin its locks to the depths in that report. If the remaining keys of some lock still let the lost one in, `--fill` gives you a WRONG DOOR line instead, and one of those keys has to be replaced too.

## Before you cut any keys
A schedule can pass and still have any of these problems, so look for them yourself.
- **`--fill` protects only masters from filing.** A lost key, or another room's key, may be fileable into a filled one. For example, it can give two rooms 11215 and 11227, and deepening two cuts turns the first into the second.
- **A filled key can be one depth from another lock's unlisted combination.** The rule on worn keys compares keys with keys, and not with all that a lock accepts. For example, 121 can be chosen beside a lock for 113 and 331, which also opens for 111 and 131.
- **The ordinary check has no deepest cut,** and no shallowest. A key that's cut to `98 99 98` passes.
- **A schedule that's cut short can pass,** if what's left is still well formed. If the file lost whole keys or locks, the counts in the report's last line will be lower than you expect. Those counts don't show that a lock lost its last key, so read the end of the file too.
- **A line that you append can go unchecked.** If the file has no final line break, the new line joins the last one, and can become part of a note or a comment there.
- **Look-alike letters make different names.** A Latin A and a Cyrillic А differ, as O and 0 do. If you have a key of each name, a lock can list the wrong one and still pass.

## The command line
- `--max-step` is the most that neighboring cuts may differ by, and `--min-wafer` is the thinnest wafer allowed. Both are required, and are counted in depths. A value exactly at a limit is allowed.
- `--list` also prints every combination of each lock.
- `--fill LOW-HIGH` prints the schedule with its open cuts chosen, in place of the report. It can't be used with `--list`.
- `-` in place of the file reads standard input.

The tool exits with 0 if the schedule passes, 1 if it fails, 2 if the schedule or the command line is unreadable or incomplete, and 3 if the report couldn't be written. If its output is a pipe that's closed early, as by `| head`, it exits with 141.

## Writing a schedule
A schedule has one `pins` line, which gives the number of pins in every lock. It has a `key` line with each key's cuts, and a `lock` line with the keys that are meant to open each lock. The lines can come in any order, and one that starts with `#` is a comment. If any line is unreadable or incomplete, each such line is reported and nothing is checked.

If a depth is over 9, put spaces between the cuts, as in `3 5 10 4 3`. A key also needs spaces if it could pass for one cut, as `12` could in a two-pin schedule where another key is `10 8`. If any key has a depth over 9, every bitting is printed with spaces between its cuts, in the report and in the fault lines from `--fill`.

### Notes
A `pins`, `key` or `lock` line can end with a note:

    pins: 5  # the old cylinders
    key Office: 55443  # two copies, one in the safe
    lock Office: Master, Office  # upstairs: second door

A note starts at the first `#` after the line's first colon that has a space or a tab just before it, unless that's part of a listed key's name. It runs to the end of the line. It may have whatever a comment may have. What comes before it has to be a complete entry. Notes never appear in the report, and `--fill` keeps them as they are, even if they have a `?`.

A lock can still list keys such as `Apt #4` and `#7`. In its list, a `#` is part of a name if some key's name begins with the text from the last comma, or else the colon, through that `#`. Any space before a `#` is ignored in that comparison. A later `#` may then start the note, as in `lock Four: Master, Apt #4 # repin`. The whole name has to match a key as usual, so `Apt #5` is refused as an unknown key, and so is `Apt #4` where the key is `Apt#4`.

- **A note can't follow `Apt` in a lock's list if you have a key such as `Apt #4`.** `Apt # lobby` is then refused as an unknown key. List another key last, or put the note on a line of its own.
- **A note can't start before the first colon.** If you leave that colon out and your note has one, as in `key Lost 55443 # was: 55441`, the line is refused. That goes for any `#` before the first colon that has a space or a tab just before it, and a space, a tab or that colon just after it. Names such as `Room #4` and `Apt #B` are allowed, so **`#was:` can't be caught**: `key Lost 55443 #was: 55441` is read as a key named `Lost 55443 #was`. Put a space after a note's `#`.

## Choosing cuts
With `--fill LOW-HIGH`, any of a key's cuts may be `?`, as in `35???` or `3 5 ? ? ?`. Such a key is *open*. The tool prints your schedule with each such `?` replaced by a depth from LOW to HIGH. Every other byte stays, even a cut that's outside that range. If HIGH is over 9, every key needs spaces between its cuts.

Open keys are filled one at a time: the key that's listed on the most locks first, with ties in line order. Until its turn, an open key is left out of the schedule and its locks. Each gets its lowest safe bitting, comparing depths from pin 1. Taking your complete keys and those filled so far as the others, a bitting is safe if:
1. With it, the schedule has no wrong door, steep cut or thin wafer.
2. Against each other key, it differs at some pin by at least the minimum wafer, and by at least 1, so that a worn key can't pass for another.
3. It has no three equal cuts in a row.
4. No key can be filed down into its master. It's deeper at some pin than each of its masters, and each key that it's a master of is deeper than it at some pin. A key's master is a key that's listed on all of its locks, and on more. A key on no lock has no master.

Rules 2 to 4 only guide the choice, and add no findings to the ordinary check.

| If | It prints | Exit code |
|-|-|-|
| The complete keys already have a fault | No schedule, and their WRONG DOOR, STEEP CUT and THIN WAFER lines on standard error | 1 |
| A key has no safe bitting | The schedule as far as it's filled, and `no safe bitting for key "NAME"` on standard error | 1 |
| Every open key is filled, or there's none | The schedule | 0 |

An unreadable schedule or a failed write exits as it does for the check.

**An earlier choice can leave a later key with no safe bitting,** because a filled key is never changed. So that message doesn't mean that no schedule would work. Try a wider range, more open cuts, or cuts of your own for an earlier key.

### Adding a floor
Add an open floor master, an open key for each room, and their locks:

    key Floor 2: 7?243
    key 201: 7????
    key 202: 7????
    lock Room 201: Master, Floor 2, 201
    lock Room 202: Master, Floor 2, 202

The floor master is on the most locks, so it's filled first. Added to tmp/filled.txt and filled with the same options, these get 72243, 72215 and 72246.

### Time and memory
These were measured with `--max-step 7 --min-wafer 2 --fill 0-9`. Each room has one lock, which also lists the grand master.

| The keys | Rooms | Time | Memory |
|-|-|-|-|
| The master `313524`, and a `??????` key for each room | 1,000 | 0.3 s | 3 MB |
| | 2,000 | 1.3 s | 4 MB |
| | 4,000 | 5 s | 8 MB |
| The master `6758493`, and a `???????` key for each room | 8,000 | 22 s | 18 MB |
| A `??????` master, over room keys that are already cut | 1,000 | 0.04 s | 3 MB |
| | 3,000 | 0.4 s | 7 MB |
| The same with eight pins | 12,000 | 14 s | 29 MB |
| Eight pins, and in each room a complete key of its own beside a `????????` one | 1,000 | 14 s | 5 MB |
| | 2,000 | 60 s | 8 MB |

For these keys, the time grows with about the square of the number of rooms, and memory in step with it. The last kind is slower because no two rooms are alike. A key's search can go on from an earlier key's bitting only if the two have the same written cuts, and their locks have the same complete keys and masters. Otherwise it starts from the lowest cuts. Keys with dozens of open pins can be slow even in a small schedule.

## What's proved
These hold for any schedule that the tool accepts as readable:
- Each key has the name and the cuts that its line gives, and a cut is open only where the line has a `?`. Without `--fill`, none is open. Each lock has its line's name, and just the keys that the line names. The number of pins is the one that's written.
- Those cuts, keys and pins come only from what's before the line's note. Nothing in a note is taken for any of them. In a lock's list, the note starts at the first `#` after a space or a tab that no key's name accounts for, by the rule under "Notes". No entry has a `#` that stands alone before its first colon, but that doesn't protect you from `#was:`.
- No line is skipped, and nothing is made up. Each line is a blank, a comment or a complete entry, and none has a control character other than a tab.
- No name is blank, and no two keys or two locks have the same name.

These hold for the check of that schedule, under any limits:
- The wrong doors that are found are exactly those that a listed key opens and isn't meant to.
- The steep cuts and thin wafers that are found are exactly those that break your limits.
- Each lock's depths are just those of its intended keys, and each of those keys opens it.
- Each combination that opens a lock is exactly one of intended, wrong and unlisted. The lock's three counts are the numbers of each kind, and its total is the number of them all.
- `--list` goes through each of those combinations once, and nothing else, unless writing fails. The keys that are found for a combination are just those that are cut to it, each rightly marked as intended or wrong.
- The step and wafer limits are the ones that were read from the command line, and are never swapped. Every finding is handed to the code that prints the report.
- The check passes only a schedule that has none of those three faults, and fails only one that has some. It does neither if the schedule was refused as unreadable, or if writing the report failed.
- Once the command line is accepted, the tool exits with 0 only if the check passed, or if `--fill` filled every key.

These hold for `--fill`, with any range:
- Nothing is filled if the complete keys have a fault, and they're only blamed if they have one.
- The open key that's listed on the most locks goes first, and so on down. Each gets its lowest safe bitting by the four rules, beside the complete keys and those that went before it.
- Filling stops at a key only if that key has no safe bitting. It and the later keys get none.
- Written cuts are kept, and each chosen depth is in the range. Even if filling stops early, the keys that have bittings have no wrong door, steep cut or thin wafer among themselves. That leaves out the keys that are still open, so check again once they have cuts.
- What's printed is your schedule, byte for byte, notes included. Only a filled key's `?` cuts can change, and only to the depths that were chosen for it.
- It exits with 0 only after the whole schedule has been written.
- The list of dangers that a key's search has to avoid never has more than eight for each key, lock and pin, however many locks the key is on. The rest of the memory is only measured.

The proofs don't cover reading the file or the command line, or printing the report and messages. They trust Stet's libraries to split text into lines and words. They say nothing of a run that crashes, as it would if memory ran out, or of how long a run takes.

## What's only tested, or checked as it runs
- Which names count as blank, which count as the same, and how they're compared up to a `#`, is tested. The proofs use the program's own answers to all three. So it's only tested, on generated names that begin with one another, that a listed name is never cut short and taken for another key.
- That a well-formed schedule is accepted is tested, and so is the message for each kind of bad line. Generated schedules are also spoiled by one slip at a time, and each has to be refused.
- That, within the limits under "Notes", a note doesn't get a good entry refused, change a bad one's message or appear in the report is tested. The generated schedules have notes, for the check and for `--fill`.
- That a run of digits is refused where it could be one cut is tested. The proofs count it as a complete entry.
- Reading the command line and the file, printing the report, and the other exit codes are tested. So are the order of the findings, that each is printed once, and when bittings have spaces.
- The whole report, with and without `--list`, is compared with a slow model's. Its schedules have up to 8 pins, 10 keys and 6 locks, with depths over 9, lines in any order and names that are spelled in several ways.
- That the text from `--fill` passes the ordinary check is checked on every run. Before the tool exits with 0, it reads that text back and checks it under the same limits. It would crash rather than print one that fails.
- That every chosen depth is written into the schedule, that open keys on equally many locks are filled in line order, and which key the "no safe bitting" message names are tested. So are the lines that `--fill` gives for faults, and asking for spaces when the range goes over 9.
- The choices and the output of `--fill` are compared with a slow model's, on schedules of up to 4 pins, 11 keys and 10 locks. Some have a master over many rooms, or many rooms that are alike.
- Filling 4,000 fully open rooms under one master is tested, with a time limit. So are 2,000 under floor masters, 1,000 with two keys each, and one open master over 3,000 rooms. The figures under "Time and memory" were measured by hand.
- That every key has one cut per pin, and that every lock names real keys, is checked again on each run before the schedule is used. So is that a lock's depths are in order and have no repeats, which the proofs about wafers and combinations rely on.
- A schedule of 4,097 keys and 4,097 locks is tested, as are a million combinations and 15,000 findings. Every key is tried in every lock, so 30,000 of each take about 5 seconds.
