#!/bin/sh
# The largest board of infinitesimals, whose total is too deep for the stack. Each row is worth ^2.
# It takes up to a minute, so the gate leaves it out. Run it in an empty folder, with PROGRAM set.
set -eu

code=0
"$PROGRAM" --empty 250000x4 -l x -l xx -r x --seconds 0 > out 2> err || code=$?
[ "$code" = 1 ] || { echo "expected exit code 1, but got $code: $(cat err)"; exit 1; }
grep -qx 'islands: the total is more than 100,000 moves deep' err || { cat err; exit 1; }
