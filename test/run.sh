#!/bin/sh
# Tests the output and exit codes of the built program, $PROGRAM. It runs in an empty folder.
set -eu

# Runs the program, saves what it prints in the files out and err, and checks its exit code.
expect_exit() {
  expected=$1
  shift
  code=0
  "$PROGRAM" "$@" > out 2> err || code=$?
  [ "$code" = "$expected" ] || { echo "$*: expected exit code $expected, got $code"; cat err; exit 1; }
}

expect_exit 2 missing.py
grep -q 'no such file or folder' err

# A script is never run, and Python's warnings about it aren't shown.
printf '%s\n' 'print("was run", "\d", 1if x else 2)' 'raise SystemExit(9)' > loud.py
expect_exit 0 loud.py
if grep -q 'was run' out || [ -s err ]; then echo 'the script was run, or warned about'; exit 1; fi

mkdir office
printf 'for t in ts:\n  if t.space: fee = 50\n  bill(fee)\n' > office/rent.py
expect_exit 1 office
grep -q '^office/rent.py:2: likely leak: .fee.' out

# An unchecked script outranks a leak.
expect_exit 2 office missing.py
