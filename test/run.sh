#!/bin/sh
# Tests the output and exit codes of the built program, $PROGRAM. It runs in an empty folder.
set -eu

# Runs a command, saves what it prints in the files out and err, and checks its exit code.
expect_exit() {
  expected_code=$1
  shift
  code=0
  "$@" > out 2> err || code=$?
  if [ "$code" != "$expected_code" ]; then
    echo "$*: expected exit code $expected_code, but got $code: $(cat err)"
    exit 1
  fi
}

expect_text() {
  grep -qF -- "$2" "$1" || { echo "expected '$2' in $1, but got: $(cat "$1")"; exit 1; }
}

expect_exit 0 "$PROGRAM" 20,6,9
expect_text out 'Pack sizes: 6, 9, 20'

printf '44\n43\n' > orders
expect_exit 0 "$PROGRAM" 6,9,20 --file orders
expect_text out 'Order 44: 1 x 20 + 2 x 9 + 1 x 6 (4 packs)'
expect_text out 'Order 43: impossible, nearest are 42 and 44'

expect_exit 2 "$PROGRAM" 6,9,20 --file missing
expect_text err 'no such file or folder'

# A bad line is refused as soon as it's read, even if the input never ends.
expect_exit 2 sh -c 'yes | "$PROGRAM" 6,9,20 --file -'
expect_text err 'line 1 '

if [ -c /dev/full ]; then
  expect_exit 3 sh -c '"$PROGRAM" 6,9,20 > /dev/full'
  expect_text err 'the output is incomplete'
fi

expect_exit 2 "$PROGRAM" 6,0
expect_text err 'whole numbers'

expect_exit 0 "$PROGRAM" --help
expect_text out usage
expect_text out '--carry'
