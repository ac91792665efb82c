#!/bin/sh
# Tests the output and exit codes of the built program.
set -eu
. "$(dirname "$0")/helpers.sh"

check() { "$PROGRAM" --max-step 4 --min-wafer 2 "$@"; }
check_on_full_disk() { check "$@" > /dev/full; }

printf 'pins: 2\nkey Master: 11\nkey A: 33\nlock Office: Master, A\n' > schedule
expect_exit 0 check schedule
expect_text out PASS

# A report that can't be written must not look like a pass.
expect_exit 3 check_on_full_disk schedule

# Nor must a filled schedule, whether or not every key got a bitting.
printf '\357\273\277pins: 2\r\nkey Master: 11\r\nkey A: ??\r\nlock Office: Master, A' > open
expect_exit 3 check_on_full_disk open --fill 1-7
expect_exit 3 check_on_full_disk open --fill 1-1

expect_exit 0 check open --fill 1-7
sed 's/??/13/' open > wanted
expect_same wanted out

echo 'key B: 13' >> schedule
expect_exit 1 check - < schedule
expect_text out 'WRONG DOOR  key "B" (13) opens "Office"'

echo 'key C: 1' >> schedule
expect_exit 2 check schedule
expect_text err 'line 6: this key has 1 cut'

expect_exit 2 check missing
expect_text err 'no such file or folder'

expect_exit 0 "$PROGRAM" --help
expect_text out usage
