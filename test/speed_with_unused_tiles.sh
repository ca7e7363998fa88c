#!/bin/sh
# Tests that a tile that can't be laid on an island doesn't slow the built program, $PROGRAM. It
# runs in an empty folder.
set -eu
. "$(dirname "$0")/helpers.sh"

# An upright bar can't be laid in one row, even if it fits in another island.
"$PROGRAM" --empty 1x1200 -l xxx -r xxx > usual
expect_exit 0 "$PROGRAM" --empty 1x1200 -l xxx -r xxx -l x/x/x --seconds 2
expect_text out 'The board is worth *16'
cmp usual out

printf '%3000s\n\n \n \n \n' '' | tr ' ' . > strips
expect_quick strips -l xxx -r xxx -l x/x/x
expect_text out 'The board is worth 1*33'
