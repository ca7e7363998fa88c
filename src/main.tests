// These tests run the real main on a simulated machine.
import server/scenarios { CommandResult, run_command, write_file }
import ./plain_boards { Cells, Setup, random_boards, random_setup }

const board = "..#.#\n..#.#\n###..\n"

fn with_tool(scene: fn()) {
  scenarios.run(main, autostart: false, files: [("board", board)], scene)
}

fn refusal(message: Str) -> CommandResult {
  CommandResult { exit_code: 2, stderr: "islands: {message}\n" }
}

test "a board is read from a file or from standard input, and answered in full" with scenarios {
  stdout = """
    Island 1 is worth \{1|-1}
        a b
      1 . .
      2 . .

    Island 2 is worth 1/2
        d e
      1 . #
      2 . #
      3 . .

    The board is worth \{3/2|-1/2}
    Whoever moves first wins.
    Left, moving first, wins by playing
      in island 1: a1-a2, b1-b2
    Right, moving first, wins by playing
      in island 1: a1-b1, a2-b2

    """
  with_tool(() => {
    expect run_command("board") == CommandResult { stdout }
    expect run_command(each("", "-"), input: board) == CommandResult { stdout }
  })
}

test "a board with no moves is lost by whoever starts" with scenarios {
  stdout = """
    The board is worth 0
    Whoever moves first loses.
    Left, moving first, has no winning move.
    Right, moving first, has no winning move.

    """
  with_tool(() => {
    expect run_command("", input: each("", ".#\n#.")) == CommandResult { stdout }
  })
}

test "the options choose the board and the tiles" with scenarios {
  with_tool(() => {
    expect run_command("--empty 2x3").stdout.contains(`The board is worth {2|-1/2}`)
    expect run_command("-e 2x3 -l xx -r x/x").stdout.contains(`The board is worth {1/2|-2}`)
    expect run_command("-e 1x4 -l xx -l x/x").stdout.contains("The board is worth *2\n")
    expect run_command("-e 4x4 --full").stdout.contains("\nG1 = ")
    expect run_command("-e 2x2 --stats").stderr.starts_with("islands solved: ")
    expect run_command("--help").stdout.contains("usage")
  })
}

test "a tile may fit one island and not another" with scenarios {
  stdout = """
    Island 1 is worth *2
        a b c d e f
      1 . . . . . .

    Island 2 is worth -1
        h
      1 .
      2 .
      3 .

    The board is worth -1*2
    Right wins, whoever moves first.
    Left, moving first, has no winning move.
    Right, moving first, wins by playing
      in island 1: a1-b1-c1, b1-c1-d1, c1-d1-e1, d1-e1-f1

    """
  with_tool(() => {
    expect run_command("-l xxx -r xxx -r x/x/x", input: "......#.\n#######.\n#######.\n")
      == CommandResult { stdout }
  })
}

test "a total that takes too much effort is left in several terms" with scenarios {
  input = "..#...#....\n..#...#...."
  with_tool(() => {
    expect run_command("--effort 0", input: input).stdout
      .contains(`worth {{3|1}|{1/2|-3/2}} + {{2|0}|0}`)
  })
}

test "a term of the total that has a label is shown with its stops" with scenarios {
  input = "...#....#....\n...#....#....\n####....\n####...."
  total = `The board is worth {{{4|2}|2}|{{3/2|-1/2}|-1/2}} + G1`
  stops = "  G1 stops at 0 if Left starts and at 0 if Right does"
  with_tool(() => {
    expect run_command("--effort 0", input: input).stdout.contains("{total}\n{stops}\n")
  })
}

test "bad input is refused" with scenarios {
  too_large = refusal("a board can have at most 1,000,000 squares")
  with_tool(() => {
    expect run_command("x") == refusal(`"x": no such file or folder`)
    expect run_command("", input: "..\n.?")
      == refusal("line 2, column 2: draw a free square as . and a taken one as # or a letter")
    expect run_command("board -r x.x")
      == refusal("--right: a tile's squares have to be joined by their edges")
    for size in ["4", "4x", "0x3", "3x-1", "2x2x2"] {
      expect run_command("-e {size}") == refusal("--empty: expected rows and columns, such as 4x5")
    }

    expect run_command("-e 1001x1000") == too_large
    expect run_command("-e 9223372036854775807x2") == too_large
    expect run_command("board -e 2x2").stderr.contains("give either a FILE or --empty")
  })
}

test "a board with spaces between its squares is refused" with scenarios {
  spaced = refusal("leave out the spaces between squares, or draw taken squares as #")
  with_tool(() => {
    expect run_command("", input: ". .\n. .\n") == spaced
    write_file("board.txt", "  . # . \n\n  a .  .\n  .\n")
    expect run_command("board.txt --advise 1") == spaced
  })
}

test "a space is a taken square, unless the whole board is spaced" with scenarios {
  beside = """
    Island 1 is worth \{1|-1}
        a b
      1 . .
      2 . .

    Island 2 is worth 1
        d
      1 .
      2 .

    The board is worth \{2|0}
    Whoever moves first wins.
    Left, moving first, wins by playing
      in island 1: a1-a2, b1-b2
    Right, moving first, wins by playing
      in island 1: a1-b1, a2-b2

    """
  indented = """
    Island 1 is worth 1
        b
      1 .
      2 .
      3 .

    The board is worth 1
    Left wins, whoever moves first.
    Left, moving first, wins by playing
      in island 1: b1-b2, b2-b3
    Right, moving first, has no winning move.

    """
  walled = """
    Island 1 is worth 1
        a
      1 .
      2 .

    Island 2 is worth 1
        c
      1 .
      2 .

    The board is worth 2
    Left wins, whoever moves first.
    Left, moving first, wins by playing
      in island 1: a1-a2
      in island 2: c1-c2
    Right, moving first, has no winning move.

    """
  with_tool(() => {
    expect run_command("", input: ".. .\n.. .\n") == CommandResult { stdout: beside }
    expect run_command("", input: " .\n .\n .\n") == CommandResult { stdout: indented }
    expect run_command("", input: ". .\n. .\n##\n") == CommandResult { stdout: walled }
  })
}

test "a limit is a whole number from 0 to 1,000,000" with scenarios {
  option = each("--seconds", "--memory")
  with_tool(() => {
    for limit in ["0", "1", "1000000"] {
      expect run_command("board {option} {limit}") == run_command("board")
    }

    for limit in [" 1.5", " 1000001", " -1", "=-1", " 1s", " 99999999999999999999", "=", ""] {
      refused = run_command("--empty 2x2 {option}{limit}")
      expect refused.exit_code == 2 and refused.stdout == ""
      expect refused.stderr.lines()[0].contains(option)
    }
  })
}

test "a board that's within the limits gets its whole answer" with scenarios {
  limited = """
    Island 1 is worth \{2|-1/2}
        a b c
      1 . . .
      2 . . .

    The board is worth \{2|-1/2}
    Whoever moves first wins.
    Left, moving first, wins by playing
      in island 1: b1-b2
    Right, moving first, wins by playing
      in island 1: a1-b1, b1-c1, a2-b2, b2-c2

    """
  lifted = """
    Island 1 is worth 1/2
        a b
      1 . #
      2 . #
      3 . .

    The board is worth 1/2
    Left wins, whoever moves first.
    Left, moving first, wins by playing
      in island 1: a2-a3
    Right, moving first, has no winning move.

    """
  with_tool(() => {
    expect run_command("--empty 2x3 --seconds 1 --memory 16") == CommandResult { stdout: limited }
    expect run_command("--seconds 0 --memory 0", input: ".#\n.#\n..\n")
      == CommandResult { stdout: lifted }
  })
}

test "the help gives each limit's default" with scenarios {
  (option, usual) = each(("--seconds N", "(120 by default)"), ("--memory N", "(2000 by default)"))
  with_tool(() => {
    expect run_command("--help").stdout
      .lines()
      .any(line => line.contains(option) and line.contains(usual))
  })
}

// Returns the lines that --advise adds, which have to be all that it changes.
fn advice_on(arguments: Str, count: Int, input: Str = "") -> List<Text> {
  usual = run_command(arguments, input: input)
  advised = run_command("{arguments} --advise {count}", input: input)
  expect advised.exit_code == 0 and advised.stderr == ""

  // The section goes before the note on labels, or their definitions, or else at the end.
  (head, labels) = usual.stdout.cut_text("\nG1 ")
  tail = if labels is some(rest) { "\nG1 {rest}" } else { "" }
  expect advised.stdout.starts_with("{head}\n") and advised.stdout.ends_with(tail)
  advised.stdout[head.size + 1..advised.stdout.size - tail.size].lines().map(line => "{line}")
}

test "islands are advised on hottest first, and numbers last" with scenarios {
  with_tool(() => {
    expect advice_on("", 0, ".#..#....#...#.#..\n.#.##....#...#.#..\n") == [
      "Island 4 has mean 3/4 and temperature 5/4",
      "Island 6 has mean 0 and temperature 1",
      "Island 2 has mean 0 and temperature 0",
      "Island 3 has mean 0 and temperature 0",
      "Island 1 has mean 1 and is a number",
      "Island 5 has mean 1 and is a number",
      "The board has mean 11/4",
    ]
    expect advice_on("", 0, ".#\n") == ["The board has mean 0"]
  })
}

test "the advice comes before anything about labels" with scenarios {
  with_tool(() => {
    expect advice_on(each("--empty 4x4", "--empty 4x4 --full"), 0)
      == ["Island 1 has mean 0 and temperature 0", "The board has mean 0"]
  })
}

test "each player's best moves follow the means" with scenarios {
  with_tool(() => {
    expect advice_on("board", 2) == [
      "Island 1 has mean 0 and temperature 1",
      "Island 2 has mean 1/2 and is a number",
      "The board has mean 1/2",
      "Left's best moves, 2 of 4:",
      "  a1-a2 in island 1 scores 3/2 and wins",
      "  b1-b2 in island 1 scores 3/2 and wins",
      "Right's best moves, 2 of 3:",
      "  a1-b1 in island 1 scores -1/2 and wins",
      "  a2-b2 in island 1 scores -1/2 and wins",
    ]
    expect advice_on(each("--empty 4x4", "--empty 4x4 --full"), 1) == [
      "Island 1 has mean 0 and temperature 0",
      "The board has mean 0",
      "Left's best moves, 1 of 12:",
      "  a2-a3 in island 1 scores 0 and wins",
      "Right's best moves, 1 of 12:",
      "  b1-c1 in island 1 scores 0 and wins",
    ]
  })
}

test "a player who is lost gets advice, and a score of 0 can win or lose" with scenarios {
  with_tool(() => {
    expect advice_on("", 1_000_000, ".#...\n..#..\n#.##.\n") == [
      "Island 2 has mean 0 and temperature 1",
      "Island 1 has mean 1/2 and temperature 1/2",
      "The board has mean 1/2",
      "Left's best moves, 5 of 5:",
      "  d1-d2 in island 2 scores 1 and wins",
      "  e1-e2 in island 2 scores 0 and wins",
      "  e2-e3 in island 2 scores 0 and wins",
      "  a1-a2 in island 1 scores 0 and loses",
      "  b2-b3 in island 1 scores 0 and loses",
      "Right's best moves, 4 of 4:",
      "  d2-e2 in island 2 scores 0 and loses",
      "  a2-b2 in island 1 scores 1 and loses",
      "  c1-d1 in island 2 scores 1 and loses",
      "  d1-e1 in island 2 scores 1 and loses",
    ]
  })
}

test "the advice is the same when the total is left in several terms" with scenarios {
  input = "..#...#...\n..#...#...\n######...#\n"
  with_tool(() => {
    expect run_command("--effort 0", input: input).stdout.contains(`}} + {3/2|-3/2}`)
    expect advice_on(each("", "--effort 0"), 3, input) == [
      "Island 3 has mean 0 and temperature 3/2",
      "Island 2 has mean 3/4 and temperature 5/4",
      "Island 1 has mean 0 and temperature 1",
      "The board has mean 3/4",
      "Left's best moves, 3 of 10:",
      "  i1-i2 in island 3 scores 2 and wins",
      "  a1-a2 in island 1 scores 3/2 and wins",
      "  b1-b2 in island 1 scores 3/2 and wins",
      "Right's best moves, 3 of 12:",
      "  h2-i2 in island 3 scores -1/2 and wins",
      "  a1-b1 in island 1 scores 0 and wins",
      "  a2-b2 in island 1 scores 0 and wins",
    ]
  })
}

test "a tile that's given twice counts once, and a player may have no move" with scenarios {
  with_tool(() => {
    expect advice_on("--empty 1x3 -l xx -l xx -l x -r x/x", 9) == [
      "Island 1 has mean 3 and is a number",
      "The board has mean 3",
      "Left's best moves, 5 of 5:",
      "  a1 in island 1 scores 2 and wins",
      "  b1 in island 1 scores 2 and wins",
      "  c1 in island 1 scores 2 and wins",
      "  a1-b1 in island 1 scores 1 and wins",
      "  b1-c1 in island 1 scores 1 and wins",
      "Right has no move.",
    ]
    expect advice_on("", 1, ".#\n")
      == ["The board has mean 0", "Left has no move.", "Right has no move."]
  })
}

test "the moves that are marked as winning are those of a direct search" (seed: u64)
    with scenarios {
  setup = random_setup(seed, 6, 5, 14)
  arguments = (setup.left.map(tile => "-l {tile}") + setup.right.map(tile => "-r {tile}")).join(" ")
  with_tool(() => {
    lines = advice_on(arguments, 1_000_000, setup.board.replace("/", "\n"))
    split = lines.find_where(line => line.starts_with("Right")) else panic("Right gets a line")
    for (part, is_left) in [(lines[..split], true), (lines[split..], false)] {
      winning = setup.winning_moves(is_left)
      losing = plain_boards.moves(setup.free(), if is_left { setup.left } else { setup.right })
        .filter(move => not winning.has(move))
      for (verdict, moves) in [(" and wins", winning), (" and loses", losing)] {
        listed =
          part.filter(line => line.ends_with(verdict)).map(line => "{line.trim().cut(' ').0}")
        expect listed.sorted() == names_of(moves)
      }
    }
  })
}

test "the number of moves to advise on is a whole number from 0 to 1,000,000" with scenarios {
  with_tool(() => {
    expect run_command("--help").stdout.contains("--advise N")
    for count in [" 1.5", " 1000001", " -1", "=-1", " all", " 99999999999999999999", "=", ""] {
      refused = run_command("--empty 2x2 --advise{count}")
      expect refused.exit_code == 2 and refused.stdout == ""
      expect refused.stderr.lines()[0].contains("--advise")
    }
  })
}

test "--decimal writes values, means and scores as decimals" with scenarios {
  stdout = """
    Island 1 is worth \{1|-1}
        a b
      1 . .
      2 . .

    Island 2 is worth 0.5
        d e
      1 . #
      2 . #
      3 . .

    The board is worth \{1.5|-0.5}
    Whoever moves first wins.
    Left, moving first, wins by playing
      in island 1: a1-a2, b1-b2
    Right, moving first, wins by playing
      in island 1: a1-b1, a2-b2

    Island 1 has mean 0 and temperature 1
    Island 2 has mean 0.5 and is a number
    The board has mean 0.5
    Left's best moves, 1 of 4:
      a1-a2 in island 1 scores 1.5 and wins
    Right's best moves, 1 of 3:
      a1-b1 in island 1 scores -0.5 and wins

    """
  with_tool(() => {
    expect run_command("--decimal --advise 1", input: "..#.#\n..#.#\n###..\n")
      == CommandResult { stdout }
  })
}

test "a decimal has up to four digits after the point" with scenarios {
  stdout = """
    Island 1 is worth \{-0.875|-3*}
        a b c d e
      1 # . . . .
      2 . # # . .
      3 . . . . #

    The board is worth \{-0.875|-3*}
    Right wins, whoever moves first.
    Left, moving first, has no winning move.
    Right, moving first, wins by playing
      in island 1: d1-e1, d2-e2, a3-b3, c3-d3

    Island 1 has mean -1.9375 and temperature 1.0625
    The board has mean -1.9375
    Left's best moves, 2 of 4:
      e1-e2 in island 1 scores -0.875 and loses
      d1-d2 in island 1 scores -1 and loses
    Right's best moves, 2 of 7:
      d2-e2 in island 1 scores -3 and wins
      d1-e1 in island 1 scores -1.5 and wins

    """
  with_tool(() => {
    expect run_command("--decimal --advise 2", input: "#....\n.##..\n....#\n")
      == CommandResult { stdout }
  })
}

test "a decimal can come before an up or a star" with scenarios {
  stdout = """
    Island 1 is worth \{-0.5^|-2.5*}
        a b c d e f
      1 . . . . . .
      2 # . . # # .
      3 # . . # # .
      4 # # . . . #
      5 # # . # # #

    The board is worth \{-0.5^|-2.5*}
    Right wins, whoever moves first.
    Left, moving first, has no winning move.
    Right, moving first, wins by playing
      in island 1: b2-c2, b3-c3

    """
  with_tool(() => {
    write_file("board.txt", "......\n#..##.\n#..##.\n##...#\n.#.###\n")
    expect run_command("board.txt --decimal") == CommandResult { stdout }
  })
}

test "stops and the number after a label are written as decimals" with scenarios {
  stdout = """
    Island 1 is worth G1, which stops at -1 if Left starts and at -2.25 if Right does
        a b c d e f g h
      1 # . . # # # # #
      2 . # . . # # # #
      3 . . . . # # . .
      4 . . . . . . . #

    Island 2 is worth -0.5
        f g h
      1 . . .
      2 . # #

    The board is worth G1-0.5, which stops at -1.5 if Left starts and at -2.75 if Right does
    Right wins, whoever moves first.
    Left, moving first, has no winning move.
    Right, moving first, wins by playing
      in island 1: b1-c1, c2-d2, a3-b3, b3-c3, c3-d3, g3-h3, a4-b4, b4-c4, c4-d4, d4-e4, e4-f4, f4-g4
      in island 2: f1-g1, g1-h1

    Island 1 has mean -1.625 and temperature 1.125
    Island 2 has mean -0.5 and is a number
    The board has mean -2.125
    Left's best moves, 2 of 10:
      b3-b4 in island 1 scores -1.5 and loses
      c1-c2 in island 1 scores -2 and loses
    Right's best moves, 2 of 14:
      a3-b3 in island 1 scores -2.75 and wins
      c2-d2 in island 1 scores -2.5 and wins

    G1 and the like are values too long for a line. --full spells them out.

    """
  with_tool(() => {
    expect run_command("--decimal --advise 2", input: "#..##...\n.#..#.##\n....##..\n.......#\n")
      == CommandResult { stdout }
  })
}

test "the numbers that --full spells out are written as decimals" with scenarios {
  stdout = """
    Island 1 is worth -0.5
        a b c
      1 . . .
      2 . # #

    Island 2 is worth G1, which stops at 1 if Left starts and at 0.5 if Right does
        b c d e f g
      1 # # # . . .
      2 # # . . . .
      3 . . . . . .
      4 . . # . . .

    The board is worth G1-0.5, which stops at 0.5 if Left starts and at 0 if Right does
    Whoever moves first wins.
    Left, moving first, wins by playing
      in island 2: f1-f2, c3-c4, f3-f4
    Right, moving first, wins by playing
      in island 2: e3-f3, f3-g3

    G1 = \{\{\{\{5|3*},\{5|3}|\{3*|1*},\{3|1*}}|\{\{2.5|1*}|\{0.5|-1*}}}|\{\{\{2.5|1*}|0.5,\{0.5|-1*}}|\{\{0|-1*}|\{-2|-3*}}}}

    """
  with_tool(() => {
    expect run_command("--decimal --full", input: "...#...\n.##....\n#......\n#..#...\n")
      == CommandResult { stdout }
  })
}

test "a value gets no label for growing past 72 characters in decimals" with scenarios {
  stdout = """
    Island 1 is worth \{0.25,\{2.25|0.25}|\{\{\{1|-0.25*}|\{-0.5|-1.75*}}|\{\{-1|-2.25*}|\{-2.5|-3.75*}}}}
        a b c d e f g
      1 . . . . # . .
      2 . # . . . . .
      3 . . . # . . .
      4 # . . . . . .

    The board is worth \{0.25,\{2.25|0.25}|\{\{\{1|-0.25*}|\{-0.5|-1.75*}}|\{\{-1|-2.25*}|\{-2.5|-3.75*}}}}
    Whoever moves first wins.
    Left, moving first, wins by playing
      in island 1: f2-f3, f3-f4
    Right, moving first, wins by playing
      in island 1: e3-f3

    """
  with_tool(() => {
    expect run_command("--decimal", input: "....#..\n.#.....\n...#...\n#......\n")
      == CommandResult { stdout }
  })
}

test "a value keeps its label if it shrinks below 72 characters in decimals" with scenarios {
  input = "....#\n.....\n....#\n..#.#\n\n..............\n"
  value = `{-6*|{{-6.5*|-7}|{-8.5*|-9}},{{-6.5,{-6|-6.5}|-8*}|{{-8|-8.5}|-10*}}}`
  expect value.size < 72
  with_tool(() => {
    stdout = run_command("--decimal --full", input: input).stdout
    expect stdout.contains("The board is worth G1, which") and stdout.ends_with("\nG1 = {value}\n")
  })
}

test "rival moves keep their order in decimals" with scenarios {
  stdout = """
    Island 1 is worth \{\{3|1}|\{0|-1},\{0.5|-1.5}}
        a b c
      1 . . #
      2 # . .
      3 . . .
      4 . . .
      5 # # .

    The board is worth \{\{3|1}|\{0|-1},\{0.5|-1.5}}
    Left wins, whoever moves first.
    Left, moving first, wins by playing
      in island 1: b2-b3, b3-b4
    Right, moving first, has no winning move.

    """
  with_tool(() => {
    expect run_command("--decimal", input: "..#\n#..\n...\n...\n##.\n") == CommandResult { stdout }
  })
}

test "each term of a total is written in decimals" with scenarios {
  stdout = """
    Island 1 is worth *
        a b
      1 # .
      2 . .

    Island 2 is worth \{0.5|-2}
        c d e
      1 # . .
      2 # . .
      3 . . #

    Island 3 is worth \{0.5|-2}
        g h i
      1 # . .
      2 . . .
      3 # . .

    The board is worth \{0.5*|-2*} + \{0.5|-2}
    Right wins, whoever moves first.
    Left, moving first, has no winning move.
    Right, moving first, wins by playing
      in island 1: a2-b2
      in island 2: d1-e1, d2-e2, c3-d3
      in island 3: h1-i1, h2-i2, h3-i3

    """
  with_tool(() => {
    expect run_command("--decimal --effort 0", input: "#.#..##..\n..#..#...\n##..###..\n")
      == CommandResult { stdout }
  })
}

test "a number that would need a longer decimal stays a fraction" with scenarios {
  input = ".......\n...#...\n.....##\n"
  with_tool(() => {
    expect run_command("--decimal", input: input).stdout.contains(`{{1.5|-1}|{-1.125|-3.5}}`)
    expect advice_on("--decimal", 1, input) == [
      "Island 1 has mean -33/32 and temperature 41/32",
      "The board has mean -33/32",
      "Left's best moves, 1 of 10:",
      "  f1-f2 in island 1 scores -1 and loses",
      "Right's best moves, 1 of 14:",
      "  f1-g1 in island 1 scores -1.125 and wins",
    ]
  })
}

test "--decimal takes no value, and changes no refusal" with scenarios {
  with_tool(() => {
    expect run_command("--help").stdout.contains("--decimal ")
    expect run_command("board --decimal=2")
      == refusal("--decimal doesn't take a value (see --help)")
    for arguments in ["1/2", "board -r 1/2", "-e 1/2", "board --advise 1/2"] {
      refused = run_command(arguments)
      expect refused.exit_code == 2 and run_command("{arguments} --decimal") == refused
    }
  })
}

const number_symbols = ascii_set("0123456789/")

// Goes through an answer a symbol at a time, and divides in floats, which hold its numbers exactly.
fn plain_decimals(answer: Str) -> Text {
  var text = "", word = ""
  for symbol in answer.bytes {
    if number_symbols.has(symbol) {
      word.push_char(Char(symbol))
      continue
    }

    (above, below) = word.cut('/')
    if (above.to_float(), (below else "").to_float()) is (some(a), some(b)) and b <= 16 {
      word = "{a / b}"
    }

    text.add("{word}{Char(symbol)}")
    word.clear()
  }

  text
}

test "--decimal changes only how numbers are written" (seed: u64) with scenarios {
  setup = Setup { ..random_setup(seed, 6, 4, 18), board: random_boards(seed, 2, 6, 4, 18) }
  input = setup.board.replace("/", "\n")
  tiles = setup.left.map(tile => "-l {tile}") + setup.right.map(tile => "-r {tile}")
  arguments = "{each("", tiles.join(" "))} {each("--full", "--effort 0")} --advise 3 --stats"
  with_tool(() => {
    usual = run_command(arguments, input: input)
    expect usual.exit_code == 0
    expect run_command("{arguments} --decimal", input: input)
      == CommandResult { ..usual, stdout: plain_decimals(usual.stdout) }
  })
}

test "letters are taken squares, lines may end in CR LF, and column aa follows z" with scenarios {
  input = "{"L".repeat(24)}...R.\r\n{"o".repeat(24)}x..R.\r\n{"#".repeat(26)}.\r\n"
  stdout = """
    Island 1 is worth \{1|-1}
         y  z aa
      1  .  .  .
      2  #  .  .
      3  #  #  .

    Island 2 is worth 1
        ac
      1  .
      2  .

    The board is worth \{2|0}
    Whoever moves first wins.
    Left, moving first, wins by playing
      in island 1: z1-z2, aa1-aa2, aa2-aa3
    Right, moving first, wins by playing
      in island 1: z2-aa2

    """
  with_tool(() => {
    expect run_command("", input: input) == CommandResult { stdout }
  })
}

test "a player may have several tiles of any shape, and gets advice on them all" with scenarios {
  stdout = """
    Island 1 is worth \{\{0|-1}|-3}
        a b c d
      1 . . . .
      2 . . . .
      3 . . . .

    The board is worth \{\{0|-1}|-3}
    Right wins, whoever moves first.
    Left, moving first, has no winning move.
    Right, moving first, wins by playing
      in island 1: b1-c1-d1, a2-b2-c2, b2-c2-d2, b3-c3-d3, a1-a2-a3, b1-b2-b3, c1-c2-c3, d1-d2-d3

    Island 1 has mean -7/4 and temperature 5/4
    The board has mean -7/4
    Left's best moves, 2 of 6:
      a1-b1-a2 in island 1 scores -1 and loses
      b1-c1-b2 in island 1 scores -1 and loses
    Right's best moves, 2 of 10:
      a2-b2-c2 in island 1 scores -3 and wins
      b1-b2-b3 in island 1 scores -1 and wins

    """
  with_tool(() => {
    expect run_command("--empty 3x4 -l xx/x. -r xxx -r x/x/x --advise 2")
      == CommandResult { stdout }
  })
}

test "an island is worth a nimber if both players have the same tiles" with scenarios {
  input = ".....\n.....\n....#\n"
  stdout = """
    Island 1 is worth *3
        a b c d e
      1 . . . . .
      2 . . . . .
      3 . . . . #

    The board is worth *3
    Whoever moves first wins.
    Left, moving first, wins by playing
      in island 1: c1-d1
    Right, moving first, wins by playing
      in island 1: c1-d1

    """
  with_tool(() => {
    expect run_command("-l x/x -l xx -r xx -r x/x", input: input) == CommandResult { stdout }
  })
}

test "islands that add up to a number give one term, even with no effort" with scenarios {
  input = "...#...#...#...\n...#...#...#...\n"
  stdout = """
    Island 1 is worth \{2|-1/2}
        a b c
      1 . . .
      2 . . .

    Island 2 is worth \{2|-1/2}
        e f g
      1 . . .
      2 . . .

    Island 3 is worth \{2|-1/2}
        i j k
      1 . . .
      2 . . .

    Island 4 is worth \{2|-1/2}
        m n o
      1 . . .
      2 . . .

    The board is worth 3
    Left wins, whoever moves first.
    Left, moving first, wins by playing
      in island 1: a1-a2, b1-b2, c1-c2
      in island 2: e1-e2, f1-f2, g1-g2
      in island 3: i1-i2, j1-j2, k1-k2
      in island 4: m1-m2, n1-n2, o1-o2
    Right, moving first, has no winning move.

    """
  with_tool(() => {
    expect run_command("--effort 0", input: input) == CommandResult { stdout }
  })
}

test "a strip and an island that are both numbers are advised on" with scenarios {
  input = ".....\n.....\n.....\n\n..................\n"
  stdout = """
    Island 1 is worth -1
        a b c d e
      1 . . . . .
      2 . . . . .
      3 . . . . .

    Island 2 is worth -9
        a b c d e f g h i j k l m n o p q r
      5 . . . . . . . . . . . . . . . . . .

    The board is worth -10
    Right wins, whoever moves first.
    Left, moving first, has no winning move.
    Right, moving first, wins by playing
      in island 1: a1-b1, b1-c1, c1-d1, d1-e1, a2-b2, b2-c2, c2-d2, d2-e2, a3-b3, b3-c3, c3-d3, d3-e3
      in island 2: a5-b5, b5-c5, c5-d5, d5-e5, e5-f5, f5-g5, g5-h5, h5-i5, i5-j5, j5-k5, k5-l5, l5-m5, m5-n5, n5-o5, o5-p5, p5-q5, q5-r5

    Island 1 has mean -1 and is a number
    Island 2 has mean -9 and is a number
    The board has mean -10
    Left's best moves, 1 of 10:
      b1-b2 in island 1 scores -10 and loses
    Right's best moves, 1 of 29:
      a2-b2 in island 1 scores -10 and wins

    """
  with_tool(() => {
    expect run_command("--advise 1", input: input) == CommandResult { stdout }
  })
}

test "a byte-order mark is refused as a bad symbol" with scenarios {
  with_tool(() => {
    expect run_command("", input: "\u{feff}..\n..\n")
      == refusal("line 1, column 1: draw a free square as . and a taken one as # or a letter")
  })
}

fn unsolved(message: Str) -> CommandResult {
  CommandResult { exit_code: 1, stderr: "islands: {message}\n" }
}

test "an island whose search goes 4,096 moves deep is refused" with scenarios {
  with_tool(() => {
    expect run_command("--empty 1x8192") == unsolved("an island is too large to solve")
  })
}

// Draws a Domineering island that's worth 1 / 2^halvings. Its head is worth 1/4, and each coil
// that's added above and to the right halves that.
fn snake(halvings: Int) -> Text {
  coils = halvings - 2
  var rows = List.filled(coils + 3, List.filled(4 * coils + 4, u8('#')))
  for (row, column) in [(0, 0), (1, 0), (2, 0), (2, 1), (2, 2), (2, 3), (3, 3)] {
    rows[row + coils - 1][column] = '.'
  }

  for coil in 0..coils {
    for (row, column) in [(2, 4), (2, 5), (1, 5), (0, 5), (3, 5), (1, 6), (1, 7), (2, 7)] {
      rows[row + coils - 1 - coil][column + 4 * coil] = '.'
    }
  }

  rows.map(line => line.utf8_lossy()).join("\n")
}

test "a denominator of 2^40 is answered, and a larger one is refused" with scenarios {
  set_time_limit(120s)
  with_tool(() => {
    expect run_command("", input: snake(40)).stdout.contains("The board is worth 1/1099511627776\n")
    expect run_command("", input: snake(41)) == unsolved("a value needs a denominator above 2^40")
  })
}

test "any bytes are read as a board or refused" (drawing: List<u8>) {
  board_read = Grid.parse(drawing) catch _ { return }
  expect board_read.count() == drawing.count(symbol => symbol == '.')
}

table announced(left_wins_first: Bool, right_wins_first: Bool) -> Str {
  true  | false => "Left wins, whoever moves first."
  false | true  => "Right wins, whoever moves first."
  true  | true  => "Whoever moves first wins."
  false | false => "Whoever moves first loses."
}

// Returns the moves that are listed for the player.
fn listed_moves(lines: [Str], title: Str) -> List<Text> {
  start = lines.find("{title}, moving first, wins by playing") else return []
  var names = List<Text>()
  for line in lines[start + 1..] {
    (_, some(listed)) = line.cut(':') else break
    for name in listed.split(',') { names.push(name.trim()) }
  }

  names.sorted()
}

fn names_of(moves: [Cells]) -> List<Text> {
  moves
    .map(cells => cells.map(((row, column)) => "{Char('a' + u8(column))}{row + 1}").join("-"))
    .sorted()
}

test "the winner and the moves that it prints match a direct search" (seed: u64) with scenarios {
  setup = random_setup(seed, 6, 5, 14)
  (left, right) = (setup.winning_moves(is_left: true), setup.winning_moves(is_left: false))
  arguments = (setup.left.map(tile => "-l {tile}") + setup.right.map(tile => "-r {tile}")).join(" ")
  with_tool(() => {
    output = run_command(arguments, input: setup.board.replace("/", "\n")).stdout
    lines = output.lines()
    expect lines.has(announced(not left.is_empty(), not right.is_empty()))
    expect listed_moves(lines, "Left") == names_of(left)
      and listed_moves(lines, "Right") == names_of(right)
  })
}
