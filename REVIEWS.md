# Reviews

## 2027-01-06, at 295c2e7
**No bug found.**

### What I tried
- 5,000 random schedules of up to 4 pins against a separate brute-force model, for the findings, the exit codes and the exact bytes from `--fill`. They had notes, `?` and `#` in names, shuffled lines, CRLF, byte order marks and depths over 9. All agreed.
- README.md's examples, the same schedule twice, and the tool piped into itself.
- Odd text and arguments: other line breaks, wide spaces, emoji, similar names, other scripts' digits, and depths and limits up to 2^63 - 1.
- A link, a folder, slow pipes, a full disk, a closed output and 100,000 bad lines.
- `--fill` on 1,600 generated buildings of 5 to 12 pins, with new floors, added masters and lost keys at each level. The slowest took 7 seconds.

### Gaps for the owner to decide
Each follows the rules as they're written, so none counts as a bug. The worst come first. In these schedules, ` / ` stands for a line break. They were run with `--max-step 5 --min-wafer 2`.

1. **A key named like `Room #4` can hide a wrong door.** This is the open question in NOTES.md. `pins: 3 / key M: 157 / key Room: 135 / key Room #4: 355 / key A: 357 / lock Hall: M, Room #4 / lock Shed: A` passes, with Hall pinned for `Room`. With `Room#4` in both places, it fails because A opens Hall. The only hint is the report's line that `Room #4` isn't meant to open any lock. Should such a line be refused?
2. **A lost key can be filed down into its replacement.** With `--fill 1-7`, `pins: 3 / key Lost: 112 / key New: ??? / lock Hall: New` gives New 114. Whoever finds the lost key only has to deepen one cut. Rule 4 doesn't cover it, since a key on no lock has no master. Should it?
3. **A filled key can be one depth from opening a wrong door.** With `--fill 1-7`, `pins: 3 / key M: 113 / key A: 331 / key New: 1?1 / lock Hall: M, A / lock Shed: New` gives New 121, and Hall opens for 111 and 131. The rule on worn keys compares a key with other keys, and not with a lock's unlisted combinations. Should it do both?
4. **A missing colon can pass if the note has one.** `pins: 3 / key M: 135 / key Lost 135 # was: 551 / lock Hall: M` passes, though the lost key opens Hall. It's checked as a key named `Lost 135 # was`, cut to 551.
5. **A file that's cut short can pass.** `pins: 3 / key M: 157 / key B: 355 / key A: 357 / lock Shed: A / lock Hall: M, B` fails, and passes without its last `, B`. The numbers of keys and locks, which README.md says to compare, stay the same.
6. **Look-alike names can pass.** With one key named by a Latin A and another by a Cyrillic А, a lock takes whichever was typed, and the report's names look the same.
7. **A cut of any depth passes the ordinary check,** as `key A: 98 99 98` does. Should the user be able to give a deepest cut?
8. **An open master takes a lot of memory in a large building.** With one room key to a lock and an open master on them all, `--fill` took 240 MB for 1,000 rooms and 2.2 GB for 3,100, in 3 seconds. That grows with the square of the number of rooms, so 8,000 would need about 15 GB, which I didn't run. README.md gives only times.

## 2027-01-06, second review, at 287964d
**One bug found: `--fill` is too slow on a large building.** I found no wrong answer.

### Bugs
1. **`--fill` takes minutes on a few thousand fully open keys, where seconds would do.** The input is a six-pin building with one given master, and a `??????` key and a lock for each room:

        awk -v n=4000 'BEGIN { print "pins: 6\nkey GM: 313524"; for (i = 0; i < n; i++) print "key " i ": ??????\nlock " i ": GM, " i }' > plan.txt
        tmp/main plan.txt --max-step 7 --min-wafer 2 --fill 0-9 > filled.txt

    **The right answer** is the filled schedule, within seconds. README.md says that 500 such keys take 1 or 2 seconds, and then that "the time grows with the square of the number of keys, so 8,000 take about half a minute". A short Python script, written for this shape of building, prints the same bytes for 4,000 rooms in under 2 seconds.

    **The program** printed the right schedule and exited with 0, but only after more than 4 minutes with no output. Twice the rooms take 5 or 6 times as long, which is worse than the square. These were timed one at a time:

    | Rooms | `--fill` | The script |
    |-|-|-|
    | 500 | 1.5 s | 0.3 s |
    | 1,000 | 8.7 s | 0.4 s |
    | 2,000 | 55 s | 0.9 s |
    | 4,000 | 259 s | 1.6 s |

    It happens with seven pins too: 3,000 `???????` keys under `6758493` took about 3 minutes on a busy machine, and the script took under 3 seconds. README.md's half minute is nearer the truth for keys that start with their floor's cuts, since 8,000 like `57?????` took a minute.

### What I tried
- `--fill` on buildings of 500 to 8,000 open keys, with given and open floor masters, and an open master over up to 1,800 unrelated keys. The last review's buildings took 7 seconds at most, so I went larger.
- Mutating small schedules toward the slowest `--fill`, with 6 to 14 pins and ranges up to 0-99. None took a second.
- 27,000 edits of one schedule: each byte value put in at each place, or in place of each byte, and each way to cut it short. None crashed. Each that was filled kept its other bytes, passed the check, and came through a second `--fill` unchanged.
- Every Unicode character as a cut, between cuts, before a `#` and at the start of a line. Only those that the rules allow were accepted.
- 14,000 letters in a key's name, which a lock listed in capitals or with separate accents. All matched but the Turkish ı, as NOTES.md says.
- Files named `-`, `--help`, `*.txt` or with bytes that aren't UTF-8, `..` after a link, `/dev/stdin`, and shortened or misspelled options.

### Gaps for the owner to decide
These follow the rules as they're written, and add to the eight above. They use the same notation and limits.

9. **One room's key can be filed down into its neighbor's.** With `--fill 1-7`, `pins: 5 / key M: 35243 / key A: ????? / key B: ????? / lock One: M, A / lock Two: M, B` gives A 11215 and B 11227. A's holder only has to deepen two cuts to open Two. Rule 4 protects masters alone, and taking the lowest bitting each time makes this likely. Should README.md warn of it?
10. **A note on a file's last line can swallow a line that's added later.** If a file ends in `lock Hall: M # east` with no line break, then `cat` or `>>` joins the next line to that note. So `pins: 3 / key M: 135 / lock Hall: M # east` still passes after `key Lost: 135` is appended, though that key opens Hall. Without the note, the joined line is refused. The only hint is the number of keys in the report's last line.
