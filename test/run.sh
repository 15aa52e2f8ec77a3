#!/bin/sh
# Tests the output and exit codes of the built program, $PROGRAM. It runs in an empty folder.
set -eu

# Runs a command, saves what it prints in the files out and err, and checks its exit code.
expect_exit() {
  expected_code=$1
  shift
  code=0
  "$@" > out 2> err || code=$?
  if [ "$code" != "$expected_code" ]; then
    echo "$*: expected exit code $expected_code, but got $code: $(cat err)"
    exit 1
  fi
}

expect_text() {
  grep -qF -- "$2" "$1" || { echo "expected '$2' in $1, but got: $(cat "$1")"; exit 1; }
}

cp "$(dirname "$0")"/../examples/* .

expect_exit 0 "$PROGRAM" games --rules league.json plays.csv
expect_text out 'Comets 14, Foxes 13  walk-off in the 6th'

expect_exit 0 "$PROGRAM" plays --rules league.json plays.csv --game 3
tail -n 1 out > ending
expect_text ending 'Winning play: single by Luca in the bottom of the 6th'

expect_exit 0 "$PROGRAM" plays --rules league.json plays.csv --game 5
tail -n 3 out > ending
expect_text ending ' 50%'
expect_text ending 'Otters 12, Foxes 12 (7 innings)'

# The picture in README.md is what the program draws today.
expect_exit 0 "$PROGRAM" chart --rules league.json plays.csv --game 3 --out drawn.svg
diff game-3.svg drawn.svg

expect_exit 2 "$PROGRAM" games --rules league.json missing
expect_text err 'no such file or folder'

expect_exit 0 "$PROGRAM" --help
expect_text out usage
