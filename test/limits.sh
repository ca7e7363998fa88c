#!/bin/sh
# Tests that the built program, $PROGRAM, gives up on hard boards. It runs in an empty folder.
set -eu
. "$(dirname "$0")/helpers.sh"

# The command has to print this one line, and nothing else.
expect_refusal() {
  line="islands: $1, or use 0 for no limit"
  shift
  expect_exit 1 timeout 30 "$PROGRAM" "$@" --stats
  [ ! -s out ] || { echo "$*: it printed part of an answer"; exit 1; }
  echo "$line" | cmp -s - err || { echo "$*: expected '$line', but got: $(cat err)"; exit 1; }
}

# The system kills the command if it uses a second more than it was given.
expect_out_of_time() (
  ulimit -t 2
  expect_refusal 'gave up after 1 s; raise --seconds' "$@" --seconds 1
)

expect_out_of_memory() {
  limit=$1
  shift
  expect_refusal "gave up at $limit MB; raise --memory" "$@" --seconds 0 --memory "$limit"
}

# Prints a symbol so many times.
repeat() { printf "%${2}s" '' | tr ' ' "$1"; }

# In turn, these are stopped while finding the islands, solving one by search, by shapes and by
# lengths, adding them up and finding who wins.
expect_out_of_time --empty 1x1000000 -l "$(repeat x 50000)"
expect_out_of_time --empty 8x8
expect_out_of_time --empty 1000x1000 --memory 0
expect_out_of_time --empty 1x8000 -l xx -r xxx
expect_out_of_time --empty 90000x4 -l x -l xx -r x
expect_out_of_time "$(dirname "$0")/close.txt" --effort 0

# Each of these islands is a 6x6 with two squares taken, which is solved in a moment by itself.
for first in $(seq 35); do
  for second in $(seq 0 $((first - 1))); do six_by_six "$first" "$second"; done
done > holed
expect_out_of_time holed

# And these are stopped by search, by shapes, in halves, while adding up and while finding who wins.
expect_out_of_memory 16 --empty 8x8
expect_out_of_memory 16 --empty 1000x1000
expect_out_of_memory 100 --empty 5x7 -l x/x -l xx -r x/x -r xx
expect_out_of_memory 30 "$(dirname "$0")/close.txt" --effort 1000000000000
expect_out_of_memory 30 "$(dirname "$0")/close.txt" --effort 0

# Left's spare moves make this board quick to solve, but its moves are far too slow to score.
{ cat "$(dirname "$0")/late.txt"; echo; cat "$(dirname "$0")/close.txt"; echo; } > lopsided
for _ in $(seq 200); do echo .; done >> lopsided
expect_exit 0 "$PROGRAM" lopsided --effort 0 --advise 0 --seconds 1 --memory 16
expect_text out 'The board has mean '
expect_out_of_time lopsided --effort 0 --advise 1
expect_out_of_memory 16 lopsided --effort 0 --advise 1

expect_exit 0 "$PROGRAM" --empty 2x3 --seconds 1 --memory 16
expect_text out 'The board is worth {2|-1/2}'

# This one lasts through several checks of the limits.
"$PROGRAM" --empty 6x6 --full --seconds 0 --memory 0 > whole
expect_exit 0 "$PROGRAM" --empty 6x6 --full --seconds 10 --memory 16
cmp whole out

# Waiting for the board doesn't count, and nor does waiting for an answer that overfills the pipe to
# be read.
for _ in $(seq 5000); do printf '...\n...\n\n'; done > many
"$PROGRAM" many --seconds 0 > whole
expect_text whole 'The board is worth 3750'
{ sleep 2; cat many; } | "$PROGRAM" --seconds 1 | { sleep 4; cat; } > out
cmp whole out
