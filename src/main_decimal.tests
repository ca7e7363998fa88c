// Tests of the command's --decimal.
import server/scenarios { CommandResult, run_command, write_file }
import ./main { board_input, refusal, tile_arguments, with_tool }
import ./main_advice { advice_on }
import ./plain_boards { Setup, random_boards, random_setup }

const number_symbols = ascii_set("0123456789/")

// Goes through an answer a symbol at a time, and divides in floats, which hold its numbers exactly.
fn plain_decimals(answer: Str) -> Text {
  var text = "", word = ""
  for symbol in answer.bytes {
    if number_symbols.has(symbol) {
      word.push_char(Char(symbol))
      continue
    }

    (above, below) = word.cut('/')
    if (above.to_float(), (below else "").to_float()) is (some(a), some(b)) and b <= 16 {
      word = "{a / b}"
    }

    text.add("{word}{Char(symbol)}")
    word.clear()
  }

  text
}

test "--decimal changes only how numbers are written" (seed: u64) with scenarios {
  setup = Setup { ..random_setup(seed, 6, 4, 18), board: random_boards(seed, 2, 6, 4, 18) }
  (input, tiles) = (board_input(setup), tile_arguments(setup))
  arguments = "{each("", tiles)} {each("--full", "--effort 0")} --advise 3 --stats"
  with_tool(() => {
    usual = run_command(arguments, input: input)
    expect usual.exit_code == 0
    expect run_command("{arguments} --decimal", input: input)
      == CommandResult { ..usual, stdout: plain_decimals(usual.stdout) }
  })
}

test "--decimal writes values, means and scores as decimals" with scenarios {
  stdout = """
    Island 1 is worth \{1|-1}
        a b
      1 . .
      2 . .

    Island 2 is worth 0.5
        d e
      1 . #
      2 . #
      3 . .

    The board is worth \{1.5|-0.5}
    Whoever moves first wins.
    Left, moving first, wins by playing
      in island 1: a1-a2, b1-b2
    Right, moving first, wins by playing
      in island 1: a1-b1, a2-b2

    Island 1 has mean 0 and temperature 1
    Island 2 has mean 0.5 and is a number
    The board has mean 0.5
    Left's best moves, 1 of 4:
      a1-a2 in island 1 scores 1.5 and wins
    Right's best moves, 1 of 3:
      a1-b1 in island 1 scores -0.5 and wins

    """
  with_tool(() => {
    expect run_command("--decimal --advise 1", input: "..#.#\n..#.#\n###..\n")
      == CommandResult { stdout }
  })
}

test "a decimal has up to four digits after the point" with scenarios {
  stdout = """
    Island 1 is worth \{-0.875|-3*}
        a b c d e
      1 # . . . .
      2 . # # . .
      3 . . . . #

    The board is worth \{-0.875|-3*}
    Right wins, whoever moves first.
    Left, moving first, has no winning move.
    Right, moving first, wins by playing
      in island 1: d1-e1, d2-e2, a3-b3, c3-d3

    Island 1 has mean -1.9375 and temperature 1.0625
    The board has mean -1.9375
    Left's best moves, 2 of 4:
      e1-e2 in island 1 scores -0.875 and loses
      d1-d2 in island 1 scores -1 and loses
    Right's best moves, 2 of 7:
      d2-e2 in island 1 scores -3 and wins
      d1-e1 in island 1 scores -1.5 and wins

    """
  with_tool(() => {
    expect run_command("--decimal --advise 2", input: "#....\n.##..\n....#\n")
      == CommandResult { stdout }
  })
}

test "a decimal can come before an up or a star" with scenarios {
  stdout = """
    Island 1 is worth \{-0.5^|-2.5*}
        a b c d e f
      1 . . . . . .
      2 # . . # # .
      3 # . . # # .
      4 # # . . . #
      5 # # . # # #

    The board is worth \{-0.5^|-2.5*}
    Right wins, whoever moves first.
    Left, moving first, has no winning move.
    Right, moving first, wins by playing
      in island 1: b2-c2, b3-c3

    """
  with_tool(() => {
    write_file("board.txt", "......\n#..##.\n#..##.\n##...#\n.#.###\n")
    expect run_command("board.txt --decimal") == CommandResult { stdout }
  })
}

test "stops and the number after a label are written as decimals" with scenarios {
  stdout = """
    Island 1 is worth G1, which stops at -1 if Left starts and at -2.25 if Right does
        a b c d e f g h
      1 # . . # # # # #
      2 . # . . # # # #
      3 . . . . # # . .
      4 . . . . . . . #

    Island 2 is worth -0.5
        f g h
      1 . . .
      2 . # #

    The board is worth G1-0.5, which stops at -1.5 if Left starts and at -2.75 if Right does
    Right wins, whoever moves first.
    Left, moving first, has no winning move.
    Right, moving first, wins by playing
      in island 1: b1-c1, c2-d2, a3-b3, b3-c3, c3-d3, g3-h3, a4-b4, b4-c4, c4-d4, d4-e4, e4-f4, f4-g4
      in island 2: f1-g1, g1-h1

    Island 1 has mean -1.625 and temperature 1.125
    Island 2 has mean -0.5 and is a number
    The board has mean -2.125
    Left's best moves, 2 of 10:
      b3-b4 in island 1 scores -1.5 and loses
      c1-c2 in island 1 scores -2 and loses
    Right's best moves, 2 of 14:
      a3-b3 in island 1 scores -2.75 and wins
      c2-d2 in island 1 scores -2.5 and wins

    G1 and the like are values too long for a line. --full spells them out.

    """
  with_tool(() => {
    expect run_command("--decimal --advise 2", input: "#..##...\n.#..#.##\n....##..\n.......#\n")
      == CommandResult { stdout }
  })
}

test "the numbers that --full spells out are written as decimals" with scenarios {
  stdout = """
    Island 1 is worth -0.5
        a b c
      1 . . .
      2 . # #

    Island 2 is worth G1, which stops at 1 if Left starts and at 0.5 if Right does
        b c d e f g
      1 # # # . . .
      2 # # . . . .
      3 . . . . . .
      4 . . # . . .

    The board is worth G1-0.5, which stops at 0.5 if Left starts and at 0 if Right does
    Whoever moves first wins.
    Left, moving first, wins by playing
      in island 2: f1-f2, c3-c4, f3-f4
    Right, moving first, wins by playing
      in island 2: e3-f3, f3-g3

    G1 = \{\{\{\{5|3*},\{5|3}|\{3*|1*},\{3|1*}}|\{\{2.5|1*}|\{0.5|-1*}}}|\{\{\{2.5|1*}|0.5,\{0.5|-1*}}|\{\{0|-1*}|\{-2|-3*}}}}

    """
  with_tool(() => {
    expect run_command("--decimal --full", input: "...#...\n.##....\n#......\n#..#...\n")
      == CommandResult { stdout }
  })
}

test "a value gets no label for growing past 72 characters in decimals" with scenarios {
  stdout = """
    Island 1 is worth \{0.25,\{2.25|0.25}|\{\{\{1|-0.25*}|\{-0.5|-1.75*}}|\{\{-1|-2.25*}|\{-2.5|-3.75*}}}}
        a b c d e f g
      1 . . . . # . .
      2 . # . . . . .
      3 . . . # . . .
      4 # . . . . . .

    The board is worth \{0.25,\{2.25|0.25}|\{\{\{1|-0.25*}|\{-0.5|-1.75*}}|\{\{-1|-2.25*}|\{-2.5|-3.75*}}}}
    Whoever moves first wins.
    Left, moving first, wins by playing
      in island 1: f2-f3, f3-f4
    Right, moving first, wins by playing
      in island 1: e3-f3

    """
  with_tool(() => {
    expect run_command("--decimal", input: "....#..\n.#.....\n...#...\n#......\n")
      == CommandResult { stdout }
  })
}

test "a value keeps its label if it shrinks below 72 characters in decimals" with scenarios {
  input = "....#\n.....\n....#\n..#.#\n\n..............\n"
  value = `{-6*|{{-6.5*|-7}|{-8.5*|-9}},{{-6.5,{-6|-6.5}|-8*}|{{-8|-8.5}|-10*}}}`
  expect value.size < 72
  with_tool(() => {
    stdout = run_command("--decimal --full", input: input).stdout
    expect stdout.contains("The board is worth G1, which") and stdout.ends_with("\nG1 = {value}\n")
  })
}

test "rival moves keep their order in decimals" with scenarios {
  stdout = """
    Island 1 is worth \{\{3|1}|\{0|-1},\{0.5|-1.5}}
        a b c
      1 . . #
      2 # . .
      3 . . .
      4 . . .
      5 # # .

    The board is worth \{\{3|1}|\{0|-1},\{0.5|-1.5}}
    Left wins, whoever moves first.
    Left, moving first, wins by playing
      in island 1: b2-b3, b3-b4
    Right, moving first, has no winning move.

    """
  with_tool(() => {
    expect run_command("--decimal", input: "..#\n#..\n...\n...\n##.\n") == CommandResult { stdout }
  })
}

test "each term of a total is written in decimals" with scenarios {
  stdout = """
    Island 1 is worth *
        a b
      1 # .
      2 . .

    Island 2 is worth \{0.5|-2}
        c d e
      1 # . .
      2 # . .
      3 . . #

    Island 3 is worth \{0.5|-2}
        g h i
      1 # . .
      2 . . .
      3 # . .

    The board is worth \{0.5*|-2*} + \{0.5|-2}
    Right wins, whoever moves first.
    Left, moving first, has no winning move.
    Right, moving first, wins by playing
      in island 1: a2-b2
      in island 2: d1-e1, d2-e2, c3-d3
      in island 3: h1-i1, h2-i2, h3-i3

    """
  with_tool(() => {
    expect run_command("--decimal --effort 0", input: "#.#..##..\n..#..#...\n##..###..\n")
      == CommandResult { stdout }
  })
}

test "a number that would need a longer decimal stays a fraction" with scenarios {
  input = ".......\n...#...\n.....##\n"
  with_tool(() => {
    expect run_command("--decimal", input: input).stdout.contains(`{{1.5|-1}|{-1.125|-3.5}}`)
    expect advice_on("--decimal", 1, input) == [
      "Island 1 has mean -33/32 and temperature 41/32",
      "The board has mean -33/32",
      "Left's best moves, 1 of 10:",
      "  f1-f2 in island 1 scores -1 and loses",
      "Right's best moves, 1 of 14:",
      "  f1-g1 in island 1 scores -1.125 and wins",
    ]
  })
}

test "--decimal takes no value, and changes no refusal" with scenarios {
  with_tool(() => {
    expect run_command("--help").stdout.contains("--decimal ")
    expect run_command("board --decimal=2")
      == refusal("--decimal doesn't take a value (see --help)")
    for arguments in ["1/2", "board -r 1/2", "-e 1/2", "board --advise 1/2"] {
      refused = run_command(arguments)
      expect refused.exit_code == 2 and run_command("{arguments} --decimal") == refused
    }
  })
}
