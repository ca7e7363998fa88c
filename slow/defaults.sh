#!/bin/sh
# Each limit is in force without its option, even if the other is lifted. This takes five minutes
# and a few GB, so the gate leaves it out. Run it in an empty folder, with PROGRAM set.
set -eu
tests="$(dirname "$0")/../test"
. "$tests/helpers.sh"

expect_exit 1 "$PROGRAM" --empty 8x8 --memory 0
expect_text err 'islands: gave up after 120 s; raise --seconds, or use 0 for no limit'

expect_exit 1 "$PROGRAM" "$tests/close.txt" --effort 0 --seconds 0
expect_text err 'islands: gave up at 2000 MB; raise --memory, or use 0 for no limit'

# The hardest board in README.md's table is within both.
expect_exit 0 "$PROGRAM" --empty 7x7
expect_text out 'Whoever moves first wins.'
expect_exit 0 "$PROGRAM" --empty 7x7 --advise 3
expect_text out "Right's best moves, 3 of 42:"
