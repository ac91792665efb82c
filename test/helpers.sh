# What the scripts here share. Each starts in an empty folder, with the built program in $PROGRAM.
# This file has no #! line, so it isn't run as a test.

fail() {
  printf '%s\n' "$1"
  exit 1
}

# expect_exit CODE COMMAND... saves what the command prints in the files out and err.
expect_exit() {
  expected_code=$1
  shift
  code=0
  "$@" > out 2> err || code=$?
  [ "$code" = "$expected_code" ] || fail "$*: expected exit code $expected_code, but got $code: $(tail -n 5 err)"
}

# expect_text FILE TEXT looks for the text anywhere, and expect_line for a whole line.
expect_text() {
  grep -qF -- "$2" "$1" || fail "expected '$2' in $1, which ends with: $(tail -n 5 "$1")"
}

expect_line() {
  grep -qxF -- "$2" "$1" || fail "expected the line '$2' in $1, which ends with: $(tail -n 5 "$1")"
}

# expect_equal WHAT EXPECTED ACTUAL
expect_equal() {
  [ "$3" = "$2" ] || fail "expected $1 to be $2, but got $3"
}

# expect_same EXPECTED_FILE ACTUAL_FILE
expect_same() {
  cmp "$1" "$2" || fail "expected $2 to have the same bytes as $1"
}

# fill_within SECONDS RANGE fills the file named open. It exits with 124 if it runs out of time, so
# each limit allows for a slow machine.
fill_within() {
  timeout "$1" "$PROGRAM" open --max-step 7 --min-wafer 2 --fill "$2"
}
