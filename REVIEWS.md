# Reviews
Bugs 1 to 4 have since been fixed, and so have the spaced boards and the totals such as "0 + 0".

## 2027-01-08, at c040b03
No wrong answer and no panic was found. Both bugs are needless slowness.

### What was tried
- 5,785 random boards against a textbook solver that was written for this review. Every value,
  total, winner, winning move, mean, temperature, score and rank agreed, at four efforts, and so did
  `--decimal` on about 30% of them. They had tiles of 1 to 8 squares, twins, mirror images, impartial
  games and islands of over 128 moves. Another 273 took one of the two solvers too long to compare.
- Random Domineering games from 16x16 to 1000x1000, rings and staircases around 64 and 128 moves,
  pairs of large islands, and totals on either side of the limit on depth.
- Empty, cut and linked files, CR LF, odd symbols, bad options, the program's own output as a board,
  a full disk, and both limits on a single core.
- Not reached: a board that needs a denominator near 2^40. Those that might gave up on time first.

### Bug 1: adding just two islands can take over a minute, at any `--effort`
Two 6x6 islands, one with b1 taken, and a column that gives Left 20 spare moves:

    rows() { yes "$2" | head -n "$1"; echo; }
    { echo '.#....'; rows 5 ......; rows 6 ......; rows 40 .; } > board
    ./islands board                                    # 78 s
    ./islands board --effort 0                         # 82 s
    { rows 2 ..; cat board; } | ./islands --effort 0   # 1 s, with one more island

**Right:** "Left wins" in about a second, with the total left as a sum. README.md says that it's left
as one "if the total's simplest form would be slow to find". The two islands take 0.8 s and 0.1 s
alone, and the game isn't close.

**Seen:** the right winner, but only after 580 million comparisons, where `--effort` was a million
or 0. The total is one label. With a 6x7 in place of the first 6x6 it takes 109 s, against 6 s.

### Bug 2: with no options, it gives up on a large late game that it can solve in 1.4 s
This prints a 1000x1000 board after 340,000 random moves. It has 59,441 islands.

    import random
    R, n = random.Random(2), 1000
    g, laid = [["."] * n for _ in range(n)], 0
    while laid < 340_000:
        p = laid % 2
        r, c = R.randrange(n - 1 + p), R.randrange(n - p)
        if g[r][c] == g[r + 1 - p][c + p] == ".":
            g[r][c] = g[r + 1 - p][c + p] = "#"
            laid += 1
    for row in g: print("".join(row))

**Right:** "Right wins, whoever moves first", in seconds. Right leads by 436 moves, and
`--effort 1000` prints the whole answer in 1.4 s.

**Seen:** `gave up at 2000 MB; raise --memory`, after 88 s. Neither that nor README.md suggests a
lower `--effort`. After 350,000 moves it does answer, but in 111 s against 0.5 s.

### For the owner to decide
- **A close game can be too hard with only three islands.** An empty 6x6, 4x8 and 4x6 take 0.1 s or
  less each. Side by side, they give up at 2000 MB after a minute. README.md warns about close games,
  but not that so few islands are enough. Is that acceptable?
- **Some easy boards are refused.** `--empty 1x8192` is plainly worth -4096, but is "too large to
  solve". Its game has exactly 4,096 moves, where NOTES.md gives the limit as more than 4,096.
- **A byte-order mark is refused,** as a bad symbol at line 1, column 1. Some editors add one, and
  the user can't see it.
- **Every letter is a taken square.** A board whose free squares are drawn as `o`, or as `x` as in a
  tile, is "worth 0", with no warning.
- **`--decimal` leaves 1/32 and finer as fractions,** so one answer can mix both forms. Ordinary
  late games have such means. This is also an open question in NOTES.md.

## 2027-01-08, a second review, at 6edde3c
No wrong answer and no panic was found here either. There are two more bugs of needless slowness.
Bugs 1 and 2 are still open, since the code hasn't changed.

### What was tried
- 7,395 random boards against another new textbook solver: up to 20 tiles a player, of up to 28
  squares; large rectangles; tiles that a turn or a reflection swaps; long narrow boards; and games
  that are impartial but for one tile. Every value, total in one term, winner, winning move, mean,
  temperature, score and rank agreed. Another 850 were too slow for the textbook solver.
- The limit of 2^40, which the first review didn't reach. It's exact: the snakes below that are worth
  2^-39 and 2^-40 are answered, also with advice, and the next one is refused.
- The gaps that README.md names in the search's stored bounds. The scores in a searched island were
  right on 501 boards with leads of 511 to 700,000 moves, and on 301 beside 2^-17 to 2^-40.
- Up to 83,333 copies of one island, signals during the work, closed input and output, a small
  stack, pipes, and odd file names.
- Not reached: a mean or a temperature that's too fine, on a board whose values aren't.

`snake(k)` is the free squares of a Domineering island that the program values at 2^-k. They're rows
and columns, to be shifted onto the board.

    def repeat(head, unit, step, n):
        return head + [(r + step[0] * i, c + step[1] * i) for i in range(n) for r, c in unit]
    def snake(k):
        return repeat([(0,0), (1,0), (2,0), (2,1), (2,2), (2,3), (3,3)],
                      [(2,4), (2,5), (1,5), (0,5), (3,5), (1,6), (1,7), (2,7)], (-1, 4), k - 2)

### Bug 3: it gives up on three empty 6x6 islands, though it solves four in 8 s

    sixes() { for i in $(seq "$1"); do yes ...... | head -n 6; echo; done; }
    sixes 3 | ./islands                      # gives up, as it does with five
    sixes 4 | ./islands                      # 8 s
    sixes 3 | ./islands --effort 100000000   # 7 s

**Right:** "Whoever moves first wins", in seconds. One 6x6 takes 0.1 s and two of them are worth 0,
so three are worth the same as one. The last command prints the whole answer.

**Seen:** `gave up after 120 s; raise --seconds`, also at `--effort 0`. Here a *larger* effort is the
way out, where in bug 2 it's a smaller one, and nothing tells the user to try either.

### Bug 4: a tile that fits nowhere makes it give up on a one-second strip

    ./islands --empty 1x3000 -l xxx -r xxx            # 1.5 s
    ./islands --empty 1x3000 -l xxx -r xxx -l x/x/x   # gives up

**Right:** "The board is worth *33", about as quickly. An upright bar can't be laid in one row, so
the two games have just the same moves. If both players get that bar, it takes 1.2 s.

**Seen:** `gave up after 120 s; raise --seconds`. On 1x1000 it's right, in 2.3 s against 0.1 s.

### For the owner to decide
- **A total can be left as a sum of plain numbers.** With no options, `sixes 4` is "worth 0 + 0".
  Four 2x3 islands at `--effort 0` are "worth 3/2 + 3/2". That's exact, and follows NOTES.md, but
  README.md speaks only of a sum whose simplest form would be slow to find.
- **The time jumps at 128 moves, or at 64 each if the tiles are the same.** A winding Domineering
  island of 123 squares took 1.2 s, and one more bend of 9 squares made it give up at 120 s. With
  dominoes either way for both, the empty 2x22 takes 0.1 s, and the 2x23 takes 21 s. README.md gives
  both thresholds, but the message only suggests more time.
- **There are no comment lines, and no warning of that.** A first line of `# Left to move...` is read
  as a row with three free squares. It turns a 2x2 board from `{1|-1}` into `{0|-2}`.
- **A board that's typed with spaces between its squares is another board.** The program draws its
  own islands that way. But two lines of `. .` are read as two columns with a wall between, so Left
  wins, where the first player wins a 2x2.
