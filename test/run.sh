#!/bin/sh
# Tests the output and exit codes of the built program, $PROGRAM. It runs in an empty folder.
set -eu

# Runs a command, saves what it prints in the files out and err, and checks its exit code.
expect_exit() {
  expected_code=$1
  shift
  code=0
  "$@" > out 2> err || code=$?
  if [ "$code" != "$expected_code" ]; then
    echo "$*: expected exit code $expected_code, but got $code: $(cat err)"
    exit 1
  fi
}

expect_text() {
  grep -qF -- "$2" "$1" || { echo "expected '$2' in $1, but got: $(cat "$1")"; exit 1; }
}

printf '..#.#\n..#.#\n###..\n' > board
expect_exit 0 "$PROGRAM" board
expect_text out 'The board is worth {3/2|-1/2}'
expect_text out 'Whoever moves first wins.'

# Tens of millions of comparisons. Whoever lays their dominoes along the longer side wins.
expect_exit 0 "$PROGRAM" --empty 4x8
expect_text out 'Right wins, whoever moves first.'

# A late game with 25 islands. The canonical form of its total takes minutes to find, and agrees.
expect_exit 0 "$PROGRAM" "$(dirname "$0")/late.txt"
expect_text out 'Right wins, whoever moves first.'

# A strip that's too long for one word.
expect_exit 0 "$PROGRAM" --empty 1x201
expect_text out 'The board is worth -100'

# The largest board, as 333 rows of 250 islands. Each is {2|-1/2}, and two of those make 3/2.
awk 'BEGIN {
  for (i = 0; i < 250; i++) { free = free "...#"; wall = wall "####" }
  for (row = 0; row < 1000; row++) print (row % 3 == 0 ? wall : free)
}' > largest
expect_exit 0 "$PROGRAM" largest
expect_text out 'Island 83250 is worth {2|-1/2}'
expect_text out 'The board is worth 124875/2'

echo . >> largest
expect_exit 2 "$PROGRAM" largest
expect_text err 'at most 1,000,000 squares'

expect_exit 1 "$PROGRAM" --empty 1x9000
expect_text err 'an island is too large to solve'

expect_exit 2 "$PROGRAM" missing
expect_text err 'no such file or folder'

expect_exit 0 "$PROGRAM" --help
expect_text out usage
