# Reviews

## 2027-01-06, at 295c2e7
**No bug found.**

### What I tried
- 5,000 random schedules of up to 4 pins against a separate brute-force model, for the findings, the exit codes and the exact bytes from `--fill`. They had notes, `?` and `#` in names, shuffled lines, CRLF, byte order marks and depths over 9. All agreed.
- README.md's examples, the same schedule twice, and the tool piped into itself.
- Odd text and arguments: other line breaks, wide spaces, emoji, similar names, other scripts' digits, and depths and limits up to 2^63 - 1.
- A link, a folder, slow pipes, a full disk, a closed output and 100,000 bad lines.
- `--fill` on 1,600 generated buildings of 5 to 12 pins, with new floors, added masters and lost keys at each level. The slowest took 7 seconds.

### Gaps for the owner to decide
Each follows the rules as they're written, so none counts as a bug. The worst come first. In these schedules, ` / ` stands for a line break. They were run with `--max-step 5 --min-wafer 2`.

1. **A key named like `Room #4` can hide a wrong door.** This is the open question in NOTES.md. `pins: 3 / key M: 157 / key Room: 135 / key Room #4: 355 / key A: 357 / lock Hall: M, Room #4 / lock Shed: A` passes, with Hall pinned for `Room`. With `Room#4` in both places, it fails because A opens Hall. The only hint is the report's line that `Room #4` isn't meant to open any lock. Should such a line be refused?
2. **A lost key can be filed down into its replacement.** With `--fill 1-7`, `pins: 3 / key Lost: 112 / key New: ??? / lock Hall: New` gives New 114. Whoever finds the lost key only has to deepen one cut. Rule 4 doesn't cover it, since a key on no lock has no master. Should it?
3. **A filled key can be one depth from opening a wrong door.** With `--fill 1-7`, `pins: 3 / key M: 113 / key A: 331 / key New: 1?1 / lock Hall: M, A / lock Shed: New` gives New 121, and Hall opens for 111 and 131. The rule on worn keys compares a key with other keys, and not with a lock's unlisted combinations. Should it do both?
4. **A missing colon can pass if the note has one.** `pins: 3 / key M: 135 / key Lost 135 # was: 551 / lock Hall: M` passes, though the lost key opens Hall. It's checked as a key named `Lost 135 # was`, cut to 551.
5. **A file that's cut short can pass.** `pins: 3 / key M: 157 / key B: 355 / key A: 357 / lock Shed: A / lock Hall: M, B` fails, and passes without its last `, B`. The numbers of keys and locks, which README.md says to compare, stay the same.
6. **Look-alike names can pass.** With one key named by a Latin A and another by a Cyrillic А, a lock takes whichever was typed, and the report's names look the same.
7. **A cut of any depth passes the ordinary check,** as `key A: 98 99 98` does. Should the user be able to give a deepest cut?
8. **An open master takes a lot of memory in a large building.** With one room key to a lock and an open master on them all, `--fill` took 240 MB for 1,000 rooms and 2.2 GB for 3,100, in 3 seconds. That grows with the square of the number of rooms, so 8,000 would need about 15 GB, which I didn't run. README.md gives only times.
