#!/bin/sh
# Tests that --effort bounds the work of the built program, $PROGRAM. It runs in an empty folder.
set -eu
. "$(dirname "$0")/helpers.sh"

# Prints a 6x6 with one square taken, which is numbered from 0.
notched() {
  awk -v taken="$1" 'BEGIN {
    for (i = 0; i < 36; i++) printf "%s%s", (i == taken ? "#" : "."), (i % 6 == 5 ? "\n" : "")
    print ""
  }'
}

comparisons() { sed 's/.*comparisons: //; s/,//g' err; }

# With no effort, adding a large island takes at most 2,000,000 comparisons more than solving it.
for taken in '0 2' '1 6' '12 3' '7 2' '1 1 1' '0 1 2' '6 12 4' '14 3 18'; do
  rows 40 . > board
  allowed=0
  for square in $taken; do
    { notched "$square"; rows 40 .; } > alone
    expect_quick alone --stats
    allowed=$((allowed + $(comparisons) + 2000000))
    notched "$square" >> board
  done

  expect_quick board --effort 0 --stats
  [ "$(comparisons)" -le "$allowed" ] || { echo "$taken: over $allowed: $(cat err)"; exit 1; }
done
