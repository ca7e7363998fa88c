# Reviews

## 2027-01-08, at c040b03
No wrong answer and no panic was found. Both bugs are needless slowness.

### What was tried
- 5,785 random boards against a textbook solver that was written for this review. Every value,
  total, winner, winning move, mean, temperature, score and rank agreed, at four efforts, and so did
  `--decimal` on about 30% of them. They had tiles of 1 to 8 squares, twins, mirror images, impartial
  games and islands of over 128 moves. Another 273 took one of the two solvers too long to compare.
- Random Domineering games from 16x16 to 1000x1000, rings and staircases around 64 and 128 moves,
  pairs of large islands, and totals on either side of the limit on depth.
- Empty, cut and linked files, CR LF, odd symbols, bad options, the program's own output as a board,
  a full disk, and both limits on a single core.
- Not reached: a board that needs a denominator near 2^40. Those that might gave up on time first.

### Bug 1: adding just two islands can take over a minute, at any `--effort`
Two 6x6 islands, one with b1 taken, and a column that gives Left 20 spare moves:

    rows() { yes "$2" | head -n "$1"; echo; }
    { echo '.#....'; rows 5 ......; rows 6 ......; rows 40 .; } > board
    ./islands board                                    # 78 s
    ./islands board --effort 0                         # 82 s
    { rows 2 ..; cat board; } | ./islands --effort 0   # 1 s, with one more island

**Right:** "Left wins" in about a second, with the total left as a sum. README.md says that it's left
as one "if the total's simplest form would be slow to find". The two islands take 0.8 s and 0.1 s
alone, and the game isn't close.

**Seen:** the right winner, but only after 580 million comparisons, where `--effort` was a million
or 0. The total is one label. With a 6x7 in place of the first 6x6 it takes 109 s, against 6 s.

### Bug 2: with no options, it gives up on a large late game that it can solve in 1.4 s
This prints a 1000x1000 board after 340,000 random moves. It has 59,441 islands.

    import random
    R, n = random.Random(2), 1000
    g, laid = [["."] * n for _ in range(n)], 0
    while laid < 340_000:
        p = laid % 2
        r, c = R.randrange(n - 1 + p), R.randrange(n - p)
        if g[r][c] == g[r + 1 - p][c + p] == ".":
            g[r][c] = g[r + 1 - p][c + p] = "#"
            laid += 1
    for row in g: print("".join(row))

**Right:** "Right wins, whoever moves first", in seconds. Right leads by 436 moves, and
`--effort 1000` prints the whole answer in 1.4 s.

**Seen:** `gave up at 2000 MB; raise --memory`, after 88 s. Neither that nor README.md suggests a
lower `--effort`. After 350,000 moves it does answer, but in 111 s against 0.5 s.

### For the owner to decide
- **A close game can be too hard with only three islands.** An empty 6x6, 4x8 and 4x6 take 0.1 s or
  less each. Side by side, they give up at 2000 MB after a minute. README.md warns about close games,
  but not that so few islands are enough. Is that acceptable?
- **Some easy boards are refused.** `--empty 1x8192` is plainly worth -4096, but is "too large to
  solve". Its game has exactly 4,096 moves, where NOTES.md gives the limit as more than 4,096.
- **A byte-order mark is refused,** as a bad symbol at line 1, column 1. Some editors add one, and
  the user can't see it.
- **Every letter is a taken square.** A board whose free squares are drawn as `o`, or as `x` as in a
  tile, is "worth 0", with no warning.
- **`--decimal` leaves 1/32 and finer as fractions,** so one answer can mix both forms. Ordinary
  late games have such means. This is also an open question in NOTES.md.
