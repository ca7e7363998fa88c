# islands

This is a calculator for games such as Domineering, in which two players, Left and Right, take turns
laying their own tiles on a board, and whoever can't move loses. Late in such a game, the board
falls into islands that can be studied separately. The program finds each island's exact value, adds
the values up, and tells you who wins and by which moves.

## Solving a board
Build the program in this folder, and give it a drawing of a board.

    stet build -o islands
    printf '..#.#\n..#.#\n###..\n' | ./islands

```
Island 1 is worth {1|-1}
    a b
  1 . .
  2 . .

Island 2 is worth 1/2
    d e
  1 . #
  2 . #
  3 . .

The board is worth {3/2|-1/2}
Whoever moves first wins.
Left, moving first, wins by playing
  in island 1: a1-a2, b1-b2
Right, moving first, wins by playing
  in island 1: a1-b1, a2-b2
```

Squares are named as in a spreadsheet, so a1 is at the top left, and `a1-a2` is the move that covers
those two squares. Two free squares are in the same island if a chain of overlapping moves joins
them. So squares that touch can be in different islands, and a square that no tile can cover is in
none.

Draw a free square as `.`, and a taken one as `#`, a letter or a space. Don't put spaces between the
squares, as the output does. Call `.`, `#` and letters *marks*: if some row has two or more marks,
and no row has two side by side, the board is refused. Leave out the spaces, or if they're meant as
taken squares, draw them as `#`.

Every letter is a taken square, even `o` or `x`. There are no comment lines, so a line that starts
with `#` is a row like any other. A byte-order mark is refused, as a bad symbol at line 1, column 1.

The game is Domineering, where Left's dominoes are upright and Right's lie flat, unless you draw
other tiles with `x` for a square, `.` for a gap and `/` between rows. A tile can be any shape
that's in one piece, and a player may have several. Tiles aren't turned, so list each way that one
may lie.

    ./islands test/late.txt                           # a board from a file
    ./islands --empty 5x5 --stats                     # an empty one, and how much work it took
    ./islands --empty 4x5 -l xx/x. -r xxx -r x/x/x    # an L against bars that lie either way
    ./islands --empty 4x4 --full                      # with long values spelled out
    ./islands test/late.txt --advise 3                # with each player's three best moves
    ./islands test/late.txt --advise 3 --decimal      # and with -7.25 in place of -29/4
    ./islands --empty 8x8 --seconds 0 --memory 8000   # with no limit on time, and more memory

The largest board has 1,000,000 squares, counted as its rows times its longest row. Even a smaller
one can't be solved in these three cases, and is then refused.
- An island's search goes 4,096 or more moves deep, as that of the empty 1x8192 does.
- A position that has to be solved needs a denominator above 2^40.
- The total becomes more than 100,000 moves deep as the islands are added, as 100,000 ups do.

| Exit code | Meaning |
|-|-|
| 0 | The board was solved, or `--help` was printed |
| 1 | The board can't be solved, or the program gave up at its limit on time or memory |
| 2 | The board, a tile or an option is bad, or the board is too large or can't be read |
| 3 | The answer couldn't be written in full, as on a full disk |
| 101 | The program has a defect and panicked, or `--help` couldn't be written |
| 102 | The machine ran out of memory before the limit was reached |
| 141 | The output's reader stopped early, as `head` does |

## Reading a value
| Value | Meaning |
|-|-|
| `2`, `-3/4` | That many spare moves for Left, or for Right if it's negative |
| `{2\|-1/2}` | Left's best move leaves 2, and Right's leaves -1/2. Commas separate rival moves |
| `*`, `*2` | Nimbers: the player who moves first wins |
| `^`, `v`, `^2` | Up, down and twice up: advantages that are smaller than any number |
| `1^*` | Their sum, 1 + `^` + `*` |
| `G1`, `G1+2` | A value that's too long for a line, and that plus 2. `--full` spells it out |

If the total's simplest form would be slow to find, it's left as a sum such as `G1 + G2`. That's
still exact, and so are the winner and the moves. The program starts a new term once adding an
island takes more than `--effort` comparisons, which is 1,000,000 by default. A larger `--effort`
adds more of the total up.

`--decimal` writes numbers as decimals, in values, stops and advice alike: `0.5`, `-6.375`, `-0.5^`,
`G1+0.75`. Whole numbers have no point. Nothing is rounded, so a number that would need more than
four digits after the point, such as `1/32`, stays a fraction. The rest of the answer is just as it
is without the option, with the same labels and in the same order.

## Advice
`--advise N` says which island is urgent, and ranks each player's best N moves, even if that player
is lost. N is a whole number from 0 to 1,000,000. With `--advise 1`, the first board also gets this.

```
Island 1 has mean 0 and temperature 1
Island 2 has mean 1/2 and is a number
The board has mean 1/2
Left's best moves, 1 of 4:
  a1-a2 in island 1 scores 3/2 and wins
Right's best moves, 1 of 3:
  a1-b1 in island 1 scores -1/2 and wins
```

A game's *stop* is the number that best play comes to, if both players stop once it's a number.
There's one for when Left starts, and one for when Right does.
- **Mean** is what an island is worth to Left on average, in spare moves. The board's is their sum.
- **Temperature** is how urgent it is to move there. If each move is taxed, an island's two stops
  draw together. Its temperature is the least tax at which they meet, and its mean is where they
  meet, as in Winning Ways. So `{2|-1/2}` has mean 3/4 and temperature 5/4, and `1*` has mean 1 and
  temperature 0. A number has none. The hottest island is listed first.
- **Score** is the stop of the whole board that a move leaves, with the other player to start. Left
  wants it high, and Right wants it low. A move that scores 0 may win or lose, so each line says
  which.

Winning moves come first, then better scores, then lower-numbered islands, and then earlier squares.
All of the numbers are exact, and the same at any `--effort`. A board is refused if one of them
needs a denominator above 2^40.

Scoring has to add up all of the islands, apart from their infinitesimal parts. With dozens of
unsettled islands that can be too slow, even if the winner is plain. `--advise 0` scores no moves
and ends at the board's mean, which takes little longer than solving the board.

## How long it takes
The time grows exponentially with an island's size, and with the number of unsettled islands when
the game is close. As few as three large islands can make a close game too hard. A game isn't close,
however many islands it has, if its mean is further from zero than about five moves plus twice the
highest temperature. It uses one core, and everything that's solved stays in memory.

| Board | Time | Memory | With `--advise 3` |
|-|-|-|-|
| Empty 5x6 | 0.01 s | 4 MB | 0.01 s, 5 MB |
| Empty 4x8 | 0.05 s | 7 MB | 0.05 s, 7 MB |
| Empty 6x6 | 0.08 s | 7 MB | 0.08 s, 7 MB |
| Empty 7x7 | 37 s | 700 MB | 38 s, 700 MB |
| Empty 1x8000 | 1.5 s | 7 MB | 2.8 s, 7 MB |
| Empty 5x7, with dominoes either way for both | 3 s | 380 MB | 3 s, 380 MB |
| test/winding.txt, 13x13 with an island of 46 squares | 0.02 s | 6 MB | 0.02 s, 7 MB |
| test/late.txt, 25x25 | 0.04 s | 10 MB | 0.4 s, 41 MB |
| test/bars.txt, 9x9, with `-l x/x/x -r xxx` | 0.01 s | 4 MB | 0.01 s, 4 MB |
| test/impartial.txt, 8x8, with dominoes either way for both | 0.04 s | 7 MB | 0.04 s, 7 MB |
| 1000x1000, in islands of 2x3 | 0.11 s | 50 MB | 0.14 s, 63 MB |

None of these gives up with `--advise 3`. test/late.txt and test/close.txt on one board, with 200
more squares in a column, are solved in a second, but give up at 120 s with it.

Each island is solved in one of four ways, which give the same value. Only the tiles that fit
somewhere on an island count in choosing its way, and in finding its mirror images.
- **By lengths,** if it's a straight strip, since that only breaks into shorter strips.
- **By search,** if it has 13 to 128 moves. Its value is guessed from its best moves, and a search for
  a winner shows that no other move can change it.
- **In halves,** if both players have the same tiles and at most 64 moves each, and the island is
  narrow somewhere. The nimbers of all the pairs of the halves' states fill one table.
- **By shapes** otherwise. That tries every move on every shape that can be left, and is far slower
  on a large island.

## Giving up
A hard board can look like an easy one: the empty 6x7 takes under a second, and the 8x8 is too hard.
So there are two limits, each for the whole board and every stage of the work, including advice.

| Option | What it limits | Default |
|-|-|-|
| `--seconds N` | Processor time. Waiting for the board, or for the output to be read, doesn't count | 120 |
| `--memory N` | Memory in megabytes, including the answer's text | 2000 |

N is a whole number from 0 to 1,000,000, and 0 lifts that limit alone. When a limit is passed, the
program exits with 1, and prints only one of these lines, on standard error. Once it has begun to
print an answer, neither limit cuts it short.

    islands: gave up after 120 s; raise --seconds, or use 0 for no limit
    islands: gave up at 2000 MB; raise --memory, or use 0 for no limit

If your machine has less memory to spare than `--memory` allows, lower it. Otherwise the memory can
run out before the limit is reached, and the program ends with a trace and exit code 102.

The limits are checked every 10 ms, so memory can overshoot by what's filled between checks. On five
kinds of hard board, with limits from 16 to 2000 MB, the whole process peaked at most 9 MB over the
limit. It also stopped up to 40% short of it, since a table counts in full before it's filled.

## What's proved and what's tested
The arithmetic of values is proved, from comparing two of them to finding who wins their sum.
Getting from a drawing to its islands' values, choosing the moves and wording the answer are tested,
and only small steps of them are proved. Most of the tests use generated boards and tiles, and
compare the answers with those of slow, plain models that share no code with the program.

**The winner is the one that a direct search of the whole board finds.** Given the islands' values,
it's proved that the total is their sum, at any `--effort` and in however many terms it's left, and
that the winner is the winner of that sum. The whole rule, from the drawing to the printed line, is
only tested. The direct search is run on boards of up to 26 free squares, and on every Domineering
board of 3 by 4.

**The moves that are listed are just those that win.** This is only tested, against the same direct
search.

**An island's value is exact, and as simple as it can be.** It's proved that comparing, adding and
negating values follow the definitions of those games, and that simplifying a game doesn't change
how it behaves. That the result is the simplest is only tested. So is splitting the board into
islands, and so is each of the four ways of solving one, against a textbook solver on islands of
about 24 squares and corridors of up to 37. Some published values of Domineering and Dawson's Kayles
are tested too. Most larger islands, such as the empty 6x6, are only checked against recorded
answers or another way of solving them.

**Numbers are never rounded.** It's proved that the fraction that's found for a number is exactly
that number, in lowest terms and with a power of two below the line. It's also proved that a decimal
is exactly its number, and that one is found just when four digits after the point are enough.
Writing them out is only tested, and so is that `--decimal` changes nothing else.

**Swapping the players' tiles negates every value.** This is only tested, as is that it negates
every mean and score, and keeps every temperature.

**The advice is exact.** Means, temperatures, scores and ranks are only tested, against the plain
models on islands of about 20 squares. It's proved that the list of best moves is sorted, and never
drops a move that it's offered in favor of a worse one. Offering it the right moves is only tested.

**A limit never cuts an answer short.** It's proved that no part of an answer is printed until the
work is done, and that the program never gives up once it has begun to print. Given the time and the
memory that were measured, it's also proved that a limit is named just when one is in force and has
been passed. Measuring them and stopping in time are only tested, at each stage of the work.
Overflow, indexes and the limits on depth are checked as the program runs.

**A drawing is read as described above, or else refused.** This is only tested, as are the options,
the exit codes from 0 to 3 and the speed.

The proofs stop at these points.
- Their definitions, in src/theory.stet, take two textbook results as given. Nobody needs to move in
  a number while there's another game, and a game with room for numbers between its options is the
  simplest of them. The tests' models use neither.
- They assume that each operation is given well-formed values, and prove that it returns one. That
  the solving and the advice pass in no others is only tested.
- They're about work that finishes with an answer. None says that a search ends, that nothing
  panics, or that a sum is never refused needlessly.

`stet prove --list-claims` lists every claim, including those about the small steps.

## The code
| In src/ | What it has |
|-|-|
| tiles, grid | Tiles, and a bitboard of any size |
| dyadic, forms, memo | Exact fractions, and the tables that store each form once |
| order, games | Comparing, reducing and adding values |
| sums, winner | Adding up a total of many values, and the search for who wins one |
| solver | The rules, values and tables that all of a board's islands share |
| strips | Solving by lengths |
| shapes, patch, symmetry | Solving by shapes, with a bitboard that fits in one word and its reflections |
| moves, conflicts | An island as a graph of the moves that overlap |
| explorer, duels, floors | Solving by search: the guess, the search for a winner, and what that remembers |
| any_explorer | That search, for an island whose moves take either one word or two |
| rivals, cuts, mirrors | What the search can skip: outdone moves, lost causes and mirror images |
| nimbers, halves | Solving in halves |
| study | Choosing the way for each island |
| judge | The winner and the winning moves |
| analysis | All of those steps in order, for a whole board |
| thermographs, leads | Means and temperatures, and the bounds that they give for the whole board |
| rough, scores | Values without their infinitesimal parts, and a move's score |
| shortlist, ranking | Each player's best moves |
| budget | The limits on time and memory |
| notation, report, decimals, main | The command |
| theory, proofs/ | The definitions that the claims use, and the lemmas that prove them |
| plain_games, plain_boards, plain_cooling, textbook | The tests' models, and their generated boards |
| bridge | What the tests use to carry games and boards between the program and those models |

A module's tests are beside it, in a .tests file. Those of the command are in main.tests and
main_*.tests, and the scripts in test/ try the built program, for which they need Python 3. These two
commands check everything but the scripts in slow/, which take minutes and are run by hand.

    stet prove --thorough
    stet test --thorough --scripts
