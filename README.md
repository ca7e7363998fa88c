# islands

This is a calculator for games such as Domineering, in which two players, Left and Right, take turns
laying their own tiles on a board, and whoever can't move loses. Late in such a game, the board
falls into islands that can be studied separately. The program finds each island's exact value, adds
the values up, and tells you who wins and by which moves.

## Solving a board
Build the program in this folder, and give it a drawing of a board.

    stet build -o islands
    printf '..#.#\n..#.#\n###..\n' | ./islands

```
Island 1 is worth {1|-1}
    a b
  1 . .
  2 . .

Island 2 is worth 1/2
    d e
  1 . #
  2 . #
  3 . .

The board is worth {3/2|-1/2}
Whoever moves first wins.
Left, moving first, wins by playing
  in island 1: a1-a2, b1-b2
Right, moving first, wins by playing
  in island 1: a1-b1, a2-b2
```

Squares are named as in a spreadsheet, so a1 is at the top left, and `a1-a2` is the move that covers
those two squares. Two free squares are in the same island if a chain of overlapping moves joins
them. So squares that touch can be in different islands, and a square that no tile can cover is in
none.

Draw a free square as `.`, and a taken one as `#`, a letter or a space. Don't put spaces between the
squares, as the output does. Call `.`, `#` and letters *marks*: if some row has two or more marks,
and no row has two side by side, the board is refused. Leave out the spaces, or if they're meant as
taken squares, draw them as `#`.

Every letter is a taken square, even `o` or `x`. There are no comment lines, so a line that starts
with `#` is a row like any other. A byte-order mark is refused, as a bad symbol at line 1, column 1.

The game is Domineering, where Left's dominoes are upright and Right's lie flat, unless you draw
other tiles with `x` for a square, `.` for a gap and `/` between rows. A tile can be any shape
that's in one piece, and a player may have several. Tiles aren't turned, so list each way that one
may lie.

    ./islands test/late.txt                           # a board from a file
    ./islands --empty 5x5 --stats                     # an empty one, and how much work it took
    ./islands --empty 4x5 -l xx/x. -r xxx -r x/x/x    # an L against bars that lie either way
    ./islands --empty 4x4 --full                      # with long values spelled out
    ./islands test/late.txt --advise 3                # with each player's three best moves
    ./islands test/late.txt --advise 3 --decimal      # and with -7.25 in place of -29/4
    ./islands --empty 8x8 --seconds 0 --memory 8000   # with no limit on time, and more memory

The largest board has 1,000,000 squares, counted as its rows times its longest row. Even a smaller
one can't be solved in these three cases, and is then refused.
- An island's search goes 4,096 or more moves deep, as that of the empty 1x8192 does.
- A position that has to be solved needs a denominator above 2^40.
- The total becomes more than 100,000 moves deep as the islands are added, as 100,000 ups do.

| Exit code | Meaning |
|-|-|
| 0 | The board was solved, or `--help` was printed |
| 1 | The board can't be solved, or the program gave up at its limit on time or memory |
| 2 | The board, a tile or an option is bad, or the board is too large or can't be read |
| 3 | The answer couldn't be written in full, as on a full disk |
| 101 | The program has a defect and panicked, or `--help` couldn't be written |
| 102 | The machine ran out of memory before the limit was reached |
| 141 | The output's reader stopped early, as `head` does |

## Reading a value
| Value | Meaning |
|-|-|
| `2`, `-3/4` | That many spare moves for Left, or for Right if it's negative |
| `{2\|-1/2}` | Left's best move leaves 2, and Right's leaves -1/2. Commas separate rival moves |
| `*`, `*2` | Nimbers: the player who moves first wins |
| `^`, `v`, `^2` | Up, down and twice up: advantages that are smaller than any number |
| `1^*` | Their sum, 1 + `^` + `*` |
| `G1`, `G1+2` | A value that's too long for a line, and that plus 2. `--full` spells it out |

If the total's simplest form would be slow to find, it's left as a sum such as `G1 + G2`. That's
still exact, and so are the winner and the moves. The program starts a new term once adding an
island takes more than `--effort` comparisons, which is 1,000,000 by default. A larger `--effort`
adds more of the total up.

`--decimal` writes numbers as decimals, in values, stops and advice alike: `0.5`, `-6.375`, `-0.5^`,
`G1+0.75`. Whole numbers have no point. Nothing is rounded, so a number that would need more than
four digits after the point, such as `1/32`, stays a fraction. The rest of the answer is just as it
is without the option, with the same labels and in the same order.

## Advice
`--advise N` says which island is urgent, and ranks each player's best N moves, even if that player
is lost. N is a whole number from 0 to 1,000,000. With `--advise 1`, the first board also gets this.

```
Island 1 has mean 0 and temperature 1
Island 2 has mean 1/2 and is a number
The board has mean 1/2
Left's best moves, 1 of 4:
  a1-a2 in island 1 scores 3/2 and wins
Right's best moves, 1 of 3:
  a1-b1 in island 1 scores -1/2 and wins
```

A game's *stop* is the number that best play comes to, if both players stop once it's a number.
There's one for when Left starts, and one for when Right does.
- **Mean** is what an island is worth to Left on average, in spare moves. The board's is their sum.
- **Temperature** is how urgent it is to move there. If each move is taxed, an island's two stops
  draw together. Its temperature is the least tax at which they meet, and its mean is where they
  meet, as in Winning Ways. So `{2|-1/2}` has mean 3/4 and temperature 5/4, and `1*` has mean 1 and
  temperature 0. A number has none. The hottest island is listed first.
- **Score** is the stop of the whole board that a move leaves, with the other player to start. Left
  wants it high, and Right wants it low. A move that scores 0 may win or lose, so each line says
  which.

Winning moves come first, then better scores, then lower-numbered islands, and then earlier squares.
All of the numbers are exact, and the same at any `--effort`. A board is refused if one of them
needs a denominator above 2^40.

Scoring has to add up all of the islands, apart from their infinitesimal parts. With dozens of
unsettled islands that can be too slow, even if the winner is plain. `--advise 0` scores no moves
and ends at the board's mean, which takes little longer than solving the board.

## How long it takes
The time grows exponentially with an island's size, and with the number of unsettled islands when
the game is close. As few as three large islands can make a close game too hard. A game isn't close,
however many islands it has, if its mean is further from zero than about five moves plus twice the
highest temperature. It uses one core, and everything that's solved stays in memory.

| Board | Time | Memory | With `--advise 3` |
|-|-|-|-|
| Empty 5x6 | 0.01 s | 4 MB | 0.01 s, 5 MB |
| Empty 4x8 | 0.05 s | 7 MB | 0.05 s, 7 MB |
| Empty 6x6 | 0.08 s | 7 MB | 0.08 s, 7 MB |
| Empty 7x7 | 37 s | 700 MB | 38 s, 700 MB |
| Empty 1x8000 | 1.5 s | 7 MB | 2.8 s, 7 MB |
| Empty 5x7, with dominoes either way for both | 3 s | 380 MB | 3 s, 380 MB |
| test/winding.txt, 13x13 with an island of 46 squares | 0.02 s | 6 MB | 0.02 s, 7 MB |
| test/late.txt, 25x25 | 0.04 s | 10 MB | 0.4 s, 41 MB |
| test/bars.txt, 9x9, with `-l x/x/x -r xxx` | 0.01 s | 4 MB | 0.01 s, 4 MB |
| test/impartial.txt, 8x8, with dominoes either way for both | 0.04 s | 7 MB | 0.04 s, 7 MB |
| 1000x1000, in islands of 2x3 | 0.11 s | 50 MB | 0.14 s, 63 MB |

None of these gives up with `--advise 3`. test/late.txt and test/close.txt on one board, with 200
more squares in a column, are solved in a second, but give up at 120 s with it.

Each island is solved in one of four ways, which give the same value. Only the tiles that fit
somewhere on an island count in choosing its way, and in finding its mirror images.
- **By lengths,** if it's a straight strip, since that only breaks into shorter strips.
- **By search,** if it has 13 to 128 moves. Its value is guessed from its best moves, and a search for
  a winner shows that no other move can change it.
- **In halves,** if both players have the same tiles and at most 64 moves each, and the island is
  narrow somewhere. The nimbers of all the pairs of the halves' states fill one table.
- **By shapes** otherwise. That tries every move on every shape that can be left, and is far slower
  on a large island.

## Giving up
A hard board can look like an easy one: the empty 6x7 takes under a second, and the 8x8 is too hard.
So there are two limits, each for the whole board and every stage of the work, including advice.

| Option | What it limits | Default |
|-|-|-|
| `--seconds N` | Processor time. Waiting for the board, or for the output to be read, doesn't count | 120 |
| `--memory N` | Memory in megabytes, including the answer's text | 2000 |

N is a whole number from 0 to 1,000,000, and 0 lifts that limit alone. When a limit is passed, the
program exits with 1, and prints only one of these lines, on standard error. Once it has begun to
print an answer, neither limit cuts it short.

    islands: gave up after 120 s; raise --seconds, or use 0 for no limit
    islands: gave up at 2000 MB; raise --memory, or use 0 for no limit

If your machine has less memory to spare than `--memory` allows, lower it. Otherwise the memory can
run out before the limit is reached, and the program ends with a trace and exit code 102.

The limits are checked every 10 ms, so memory can overshoot by what's filled between checks. On five
kinds of hard board, with limits from 16 to 2000 MB, the whole process peaked at most 9 MB over the
limit. It also stopped up to 40% short of it, since a table counts in full before it's filled.

## What's proved and what's tested
In short, the arithmetic of values is proved, from comparing two of them to finding who wins their
sum. Getting from an island's squares to its value, the choice of moves and the advice are proved
only in small parts. Reading the board, splitting it into islands and wording the answer are only
tested. So it's tested, and not proved, that the printed winner is the one a direct search finds.

### Proved
**Values,** against the definitions in src/theory.stet.
- Comparing two values gives Conway's order of their games, whichever shortcut or cache answers.
- Reducing a game gives a value that behaves just as the game does. If there's room for numbers
  between its options, that's the simplest of them, and it's only refused if none is within the
  limits.
- Adding two values gives the two games side by side. Negating one swaps the players' roles, and
  each nimber is the game that it's named after.
- Given the islands' values, the total is their sum, in however many terms it's left, and the winner
  is the winner of that sum. That holds when an addition is dropped as too slow, when islands
  cancel, and when the lead alone tells the winner. The sum's bounds, which moves are judged by, are
  true too. That they're near its mean, and that `--effort` limits the work, are only tested.

Those proofs stop at these points.
- The definitions take two textbook results as given: nobody needs to move in a number while there's
  another game, and a game with room for numbers between its options is the simplest of them. The
  tests' models use neither.
- They assume that each operation is given well-formed values, and prove that it returns one. That
  the solving and the advice pass in no others is only tested.
- That a value is the *simplest* game of its kind, so that equal islands get the same one, is only
  tested. So is that an addition is never refused needlessly.

**Numbers.** A fraction in lowest terms is exactly its number, with a power of two below the line.
The decimal that's found for a number is exactly that number, and one is found just when four digits
after the point are enough. Turning either into text is only tested, and so is finding and reading
the fractions that `--decimal` replaces.

**Parts of the four ways of solving.**
- The memo table returns what was last put under a key, and nothing for any other key, however it
  has grown. Editing an entry in place, as the search does with its bounds, is only tested.
- A set of moves, in one word or two, gives the right union, intersection, difference, first move
  and rest. Counting and visiting its moves are only tested.
- Given each move's squares, two moves are marked as overlapping just when they share one. A move
  takes away just those that it overlaps. Listing the moves and their squares is only tested.
- When an island breaks up in the search or the halves, taking out a part loses no move and invents
  none, and none of its moves overlaps one that's left. That it's in one piece is only tested.
- The flood that the halves use covers just what's joined to its seeds.
- If the search finds that part of an island hangs by one link, that part has no other link.
- Storing one of the search's bounds never makes it tighter, if it's within 2^19 moves of zero. It
  comes back exactly if it's under 512 moves from zero, with a denominator of at most 2^18.
- Once the search has two solved games left, the bound that it gives for their sum is true.
- On an island that's solved by shapes and fits in one word, the flood covers just the squares that
  are marked as joined to its seed. Marking them is only tested, and so is the flood on a larger
  grid.

**Parts of the advice.**
- The list of best moves keeps as many as were asked for, if it's offered that many, and returns
  them best first. It only drops a move, or calls a score too low to offer, when it's full of moves
  that rank higher. Offering it the right moves, in the order that breaks ties, is only tested.
- Each step in the search for a score narrows its range, and keeps the true stop inside if the bound
  that it's given is true. That those bounds are true of the board after the move is only tested.

**Giving up.** Given the time and the memory that were measured, a limit is named only if it's in
force and has been passed, and one is always named then. No part of an answer is printed until the
work is done, and the program never gives up once it has begun to print. Measuring, acting on it in
time and passing the answer on unchanged are only tested.

Every proof is about calls that return. None says that a search ends, or that nothing panics.

### Only tested
These use generated boards and tiles, and plain models that share no code with the program.
- The winner and the winning moves match a direct search of the whole board, on up to 26 squares and
  on every Domineering board of 3 by 4. The lines that are printed are checked that way too.
- Each island's value, the total and the winning moves are those of a textbook solver, whichever way
  the island is solved. That's on islands of about 24 squares, symmetric ones, twins, corridors of
  up to 37 squares, and those with more than 64 moves.
- A value that's found by shapes equals its board's whole game tree, and has no option that could be
  simplified away. In frames that pass one word, it's the textbook's value.
- Swapping the players' tiles negates each island's value and the total, and swaps the winners and
  their moves. That's tried by search, with mirror images, in halves and by shapes.
- Every drawing of seven symbols is either refused by the rule on spaces, or read as it is with `#`
  for each space.
- The islands are just the groups of moves that overlap.
- A strip has the textbook's value on up to 12 squares. If both players have the same tiles, it has
  the nimber from a plain table on up to 400.
- Means and temperatures are those that cooling in small steps finds. Each move's score, whether it
  wins and its rank are the textbook's, for several N and efforts, on islands of about 20 squares.
  The moves that are printed as winning match a direct search.
- A decimal has the digits that long division gives. An answer with `--decimal` is the one without
  it, with each fraction down to sixteenths divided out, and has the same `--stats`.

These compare one part of the program with another.
- Solving by search or in halves gives the same values as solving by shapes, also at the limits of
  64 and 128 moves, and each bound that the search returns is true. So the guess, the cuts, the
  mirror images, the moves that are skipped and the table of nimbers are tested, and not proved.
- Adding tiles that fit nowhere on an island changes neither its value nor its options' values. If
  it has over 12 moves, they take just the same work.
- A value's text, read back, is that value.
- Leaving out a value's infinitesimal parts changes it by less than any number. The stops of a sum
  are within its highest temperature of its means.
- Unless the board is a number, each player's best move scores its stop. Swapping the tiles negates
  every mean and score, and keeps every temperature.
- A mean that's too fine is refused. That's tried on values, since no board with one was found.

Some published values of Domineering and Dawson's Kayles are tested too. Larger islands, such as the
empty 6x6, are only checked against recorded answers.

The built program has to be quick on copies of a large island, on several large islands beside a
wide lead, and on late games of up to 1000x1000 that aren't close. Drawing those takes Python 3.

It's also stopped by a limit while finding the islands, in each way of solving, while
adding up, while finding the winner and while scoring moves. A slow writer or reader doesn't change
its answer. A panic in the work stays a panic.

### Checked at run time
Overflow, indexes, the depth of solving by shapes or by lengths, the depth of the total, and the time
and memory that are used.

## The code
| In src/ | What it has |
|-|-|
| tiles, grid | Tiles, and a bitboard of any size |
| dyadic, forms, memo | Exact fractions, and the tables that store each form once |
| order, games | Comparing, reducing and adding values |
| sums, winner | Adding up a total of many values, and the search for who wins one |
| strips | Solving by lengths |
| solver | The rules, values and tables that all of a board's islands share |
| shapes, patch, symmetry | Solving by shapes, with a bitboard that fits in one word and its reflections |
| moves, conflicts | An island as a graph of the moves that overlap |
| explorer, duels, floors | Solving by search: the guess, the search for a winner, and what that remembers |
| any_explorer | That search, for an island whose moves take either one word or two |
| rivals, cuts, mirrors | What the search can skip: outdone moves, lost causes and mirror images |
| nimbers, halves | Solving in halves |
| study | Choosing the way for each island |
| judge | The winner and the winning moves |
| analysis | All of those steps in order, for a whole board |
| thermographs, leads | Means and temperatures, and the bounds that they give for the whole board |
| rough, scores | Values without their infinitesimal parts, and a move's score |
| shortlist, ranking | Each player's best moves |
| budget | The limits on time and memory |
| notation, report, decimals, main | The command |
| theory, proofs/ | The definitions that the claims use, and the lemmas that prove them |
| plain_games, plain_boards, plain_cooling, textbook | The tests' models |

The tests in slow/ take too long for the gate, so they're run by hand.
