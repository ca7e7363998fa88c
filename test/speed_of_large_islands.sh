#!/bin/sh
# Tests that the built program, $PROGRAM, is quick to add up large islands: opposites cancel, a
# slow addition is dropped, and --effort bounds the work. It runs in an empty folder.
set -eu
. "$(dirname "$0")/helpers.sh"

sixes() { for _ in $(seq "$1"); do six_by_six; done; }

# Two empty 6x6 islands are worth 0.
sixes 3 > three
expect_quick three
sed -n '/^The board/,$p' out > verdict
cmp verdict - <<'END'
The board is worth G1, which stops at 1 if Left starts and at -1 if Right does
Whoever moves first wins.
Left, moving first, wins by playing
  in island 1: a1-a2, b1-b2, c1-c2, d1-d2, e1-e2, f1-f2, a3-a4, b3-b4, c3-c4, d3-d4, e3-e4, f3-f4, a5-a6, b5-b6, c5-c6, d5-d6, e5-e6, f5-f6
  in island 2: a8-a9, b8-b9, c8-c9, d8-d9, e8-e9, f8-f9, a10-a11, b10-b11, c10-c11, d10-d11, e10-e11, f10-f11, a12-a13, b12-b13, c12-c13, d12-d13, e12-e13, f12-f13
  in island 3: a15-a16, b15-b16, c15-c16, d15-d16, e15-e16, f15-f16, a17-a18, b17-b18, c17-c18, d17-d18, e17-e18, f17-f18, a19-a20, b19-b20, c19-c20, d19-d20, e19-e20, f19-f20
Right, moving first, wins by playing
  in island 1: a1-b1, c1-d1, e1-f1, a2-b2, c2-d2, e2-f2, a3-b3, c3-d3, e3-f3, a4-b4, c4-d4, e4-f4, a5-b5, c5-d5, e5-f5, a6-b6, c6-d6, e6-f6
  in island 2: a8-b8, c8-d8, e8-f8, a9-b9, c9-d9, e9-f9, a10-b10, c10-d10, e10-f10, a11-b11, c11-d11, e11-f11, a12-b12, c12-d12, e12-f12, a13-b13, c13-d13, e13-f13
  in island 3: a15-b15, c15-d15, e15-f15, a16-b16, c16-d16, e16-f16, a17-b17, c17-d17, e17-f17, a18-b18, c18-d18, e18-f18, a19-b19, c19-d19, e19-f19, a20-b20, c20-d20, e20-f20

G1 and the like are values too long for a line. --full spells them out.
END

sixes 4 > four
sixes 5 > five
for effort in '' '--effort 0'; do
  expect_quick four $effort
  grep -qx 'The board is worth 0' out || { echo "expected 0, but got: $(cat out)"; exit 1; }
  expect_quick five $effort
  expect_text out 'The board is worth G1, which stops at 1 if Left starts and at -1 if Right does'
done

# The two large islands take over a minute to add, but Left has 20 spare moves.
{ six_by_six 1; six_by_six; rows 40 .; } > plain
{ rows 2 ..; cat plain; } > topped
for board in plain topped; do
  for effort in '' '--effort 0'; do
    expect_quick "$board" $effort
    expect_text out 'Left wins, whoever moves first.'
    expect_text out ' + G'
  done
done

comparisons() { sed 's/.*comparisons: //; s/,//g' err; }

# With no effort, adding a large island takes at most 2,000,000 comparisons more than solving it.
for taken in '0 2' '1 6' '12 3' '7 2' '1 1 1' '0 1 2' '6 12 4' '14 3 18'; do
  rows 40 . > board
  allowed=0
  for square in $taken; do
    { six_by_six "$square"; rows 40 .; } > alone
    expect_quick alone --stats
    allowed=$((allowed + $(comparisons) + 2000000))
    six_by_six "$square" >> board
  done

  expect_quick board --effort 0 --stats
  [ "$(comparisons)" -le "$allowed" ] || { echo "$taken: over $allowed: $(cat err)"; exit 1; }
done
