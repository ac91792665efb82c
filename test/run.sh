#!/bin/sh
# Tests the output and exit codes of the built program, $PROGRAM. It runs in an empty folder.
set -eu

# Runs a command, saves what it prints in the files out and err, and checks its exit code.
expect_exit() {
  expected_code=$1
  shift
  code=0
  "$@" > out 2> err || code=$?
  if [ "$code" != "$expected_code" ]; then
    echo "$*: expected exit code $expected_code, but got $code: $(cat err)"
    exit 1
  fi
}

expect_text() {
  grep -qF -- "$2" "$1" || { echo "expected '$2' in $1, but got: $(cat "$1")"; exit 1; }
}

check() { "$PROGRAM" --max-step 4 --min-wafer 2 "$@"; }

printf 'pins: 2\nkey Master: 11\nkey A: 33\nlock Office: Master, A\n' > schedule
expect_exit 0 check schedule
expect_text out PASS

# A report that can't be written must not look like a pass.
code=0
check schedule > /dev/full 2> err || code=$?
[ "$code" = 3 ] || { echo "expected exit code 3 on a full disk, but got $code"; exit 1; }

# Nor must a filled schedule, whether or not every key got a bitting.
printf '\357\273\277pins: 2\r\nkey Master: 11\r\nkey A: ??\r\nlock Office: Master, A' > open
for range in 1-7 1-1; do
  code=0
  check open --fill $range > /dev/full 2> err || code=$?
  [ "$code" = 3 ] || { echo "expected exit code 3 on a full disk, but got $code"; exit 1; }
done

expect_exit 0 check open --fill 1-7
sed 's/??/13/' open | cmp - out

echo 'key B: 13' >> schedule
expect_exit 1 check - < schedule
expect_text out 'WRONG DOOR  key "B" (13) opens "Office"'

echo 'key C: 1' >> schedule
expect_exit 2 check schedule
expect_text err 'line 6: this key has 1 cut'

expect_exit 2 check missing
expect_text err 'no such file or folder'

expect_exit 0 "$PROGRAM" --help
expect_text out usage
