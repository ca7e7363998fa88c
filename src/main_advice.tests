// Tests of the command's --advise.
import server/scenarios { CommandResult, run_command }
import ./main { board_input, names_of, tile_arguments, with_tool }
import ./plain_boards { random_setup }

// Returns the lines that --advise adds, which have to be all that it changes.
pub fn advice_on(arguments: Str, count: Int, input: Str = "") -> List<Text> {
  usual = run_command(arguments, input: input)
  advised = run_command("{arguments} --advise {count}", input: input)
  expect advised.exit_code == 0 and advised.stderr == ""

  // The section goes before the note on labels, or their definitions, or else at the end.
  (head, labels) = usual.stdout.cut_text("\nG1 ")
  tail = if labels is some(rest) { "\nG1 {rest}" } else { "" }
  expect advised.stdout.starts_with("{head}\n") and advised.stdout.ends_with(tail)
  advised.stdout[head.size + 1..advised.stdout.size - tail.size].lines().map(line => "{line}")
}

test "the moves that are marked as winning are those of a direct search" (seed: u64)
    with scenarios {
  setup = random_setup(seed, 6, 5, 14)
  with_tool(() => {
    lines = advice_on(tile_arguments(setup), 1_000_000, board_input(setup))
    split = lines.find_where(line => line.starts_with("Right")) else panic("Right gets a line")
    for (part, is_left) in [(lines[..split], true), (lines[split..], false)] {
      winning = setup.winning_moves(is_left)
      losing = plain_boards.moves(setup.free(), if is_left { setup.left } else { setup.right })
        .filter(move => not winning.has(move))
      for (verdict, moves) in [(" and wins", winning), (" and loses", losing)] {
        listed =
          part.filter(line => line.ends_with(verdict)).map(line => "{line.trim().cut(' ').0}")
        expect listed.sorted() == names_of(moves)
      }
    }
  })
}

test "islands are advised on hottest first, and numbers last" with scenarios {
  with_tool(() => {
    expect advice_on("", 0, ".#..#....#...#.#..\n.#.##....#...#.#..\n") == [
      "Island 4 has mean 3/4 and temperature 5/4",
      "Island 6 has mean 0 and temperature 1",
      "Island 2 has mean 0 and temperature 0",
      "Island 3 has mean 0 and temperature 0",
      "Island 1 has mean 1 and is a number",
      "Island 5 has mean 1 and is a number",
      "The board has mean 11/4",
    ]
    expect advice_on("", 0, ".#\n") == ["The board has mean 0"]
  })
}

test "each player's best moves follow the means" with scenarios {
  with_tool(() => {
    expect advice_on("board", 2) == [
      "Island 1 has mean 0 and temperature 1",
      "Island 2 has mean 1/2 and is a number",
      "The board has mean 1/2",
      "Left's best moves, 2 of 4:",
      "  a1-a2 in island 1 scores 3/2 and wins",
      "  b1-b2 in island 1 scores 3/2 and wins",
      "Right's best moves, 2 of 3:",
      "  a1-b1 in island 1 scores -1/2 and wins",
      "  a2-b2 in island 1 scores -1/2 and wins",
    ]
    expect advice_on(each("--empty 4x4", "--empty 4x4 --full"), 1) == [
      "Island 1 has mean 0 and temperature 0",
      "The board has mean 0",
      "Left's best moves, 1 of 12:",
      "  a2-a3 in island 1 scores 0 and wins",
      "Right's best moves, 1 of 12:",
      "  b1-c1 in island 1 scores 0 and wins",
    ]
  })
}

test "the advice comes before anything about labels" with scenarios {
  with_tool(() => {
    expect advice_on(each("--empty 4x4", "--empty 4x4 --full"), 0)
      == ["Island 1 has mean 0 and temperature 0", "The board has mean 0"]
  })
}

test "a player who is lost gets advice, and a score of 0 can win or lose" with scenarios {
  with_tool(() => {
    expect advice_on("", 1_000_000, ".#...\n..#..\n#.##.\n") == [
      "Island 2 has mean 0 and temperature 1",
      "Island 1 has mean 1/2 and temperature 1/2",
      "The board has mean 1/2",
      "Left's best moves, 5 of 5:",
      "  d1-d2 in island 2 scores 1 and wins",
      "  e1-e2 in island 2 scores 0 and wins",
      "  e2-e3 in island 2 scores 0 and wins",
      "  a1-a2 in island 1 scores 0 and loses",
      "  b2-b3 in island 1 scores 0 and loses",
      "Right's best moves, 4 of 4:",
      "  d2-e2 in island 2 scores 0 and loses",
      "  a2-b2 in island 1 scores 1 and loses",
      "  c1-d1 in island 2 scores 1 and loses",
      "  d1-e1 in island 2 scores 1 and loses",
    ]
  })
}

test "the advice is the same when the total is left in several terms" with scenarios {
  input = "..#...#...\n..#...#...\n######...#\n"
  with_tool(() => {
    expect run_command("--effort 0", input: input).stdout.contains(`}} + {3/2|-3/2}`)
    expect advice_on(each("", "--effort 0"), 3, input) == [
      "Island 3 has mean 0 and temperature 3/2",
      "Island 2 has mean 3/4 and temperature 5/4",
      "Island 1 has mean 0 and temperature 1",
      "The board has mean 3/4",
      "Left's best moves, 3 of 10:",
      "  i1-i2 in island 3 scores 2 and wins",
      "  a1-a2 in island 1 scores 3/2 and wins",
      "  b1-b2 in island 1 scores 3/2 and wins",
      "Right's best moves, 3 of 12:",
      "  h2-i2 in island 3 scores -1/2 and wins",
      "  a1-b1 in island 1 scores 0 and wins",
      "  a2-b2 in island 1 scores 0 and wins",
    ]
  })
}

test "a tile that's given twice counts once, and a player may have no move" with scenarios {
  with_tool(() => {
    expect advice_on("--empty 1x3 -l xx -l xx -l x -r x/x", 9) == [
      "Island 1 has mean 3 and is a number",
      "The board has mean 3",
      "Left's best moves, 5 of 5:",
      "  a1 in island 1 scores 2 and wins",
      "  b1 in island 1 scores 2 and wins",
      "  c1 in island 1 scores 2 and wins",
      "  a1-b1 in island 1 scores 1 and wins",
      "  b1-c1 in island 1 scores 1 and wins",
      "Right has no move.",
    ]
    expect advice_on("", 1, ".#\n")
      == ["The board has mean 0", "Left has no move.", "Right has no move."]
  })
}

test "a player may have several tiles of any shape, and gets advice on them all" with scenarios {
  stdout = """
    Island 1 is worth \{\{0|-1}|-3}
        a b c d
      1 . . . .
      2 . . . .
      3 . . . .

    The board is worth \{\{0|-1}|-3}
    Right wins, whoever moves first.
    Left, moving first, has no winning move.
    Right, moving first, wins by playing
      in island 1: b1-c1-d1, a2-b2-c2, b2-c2-d2, b3-c3-d3, a1-a2-a3, b1-b2-b3, c1-c2-c3, d1-d2-d3

    Island 1 has mean -7/4 and temperature 5/4
    The board has mean -7/4
    Left's best moves, 2 of 6:
      a1-b1-a2 in island 1 scores -1 and loses
      b1-c1-b2 in island 1 scores -1 and loses
    Right's best moves, 2 of 10:
      a2-b2-c2 in island 1 scores -3 and wins
      b1-b2-b3 in island 1 scores -1 and wins

    """
  with_tool(() => {
    expect run_command("--empty 3x4 -l xx/x. -r xxx -r x/x/x --advise 2")
      == CommandResult { stdout }
  })
}

test "a strip and an island that are both numbers are advised on" with scenarios {
  input = ".....\n.....\n.....\n\n..................\n"
  stdout = """
    Island 1 is worth -1
        a b c d e
      1 . . . . .
      2 . . . . .
      3 . . . . .

    Island 2 is worth -9
        a b c d e f g h i j k l m n o p q r
      5 . . . . . . . . . . . . . . . . . .

    The board is worth -10
    Right wins, whoever moves first.
    Left, moving first, has no winning move.
    Right, moving first, wins by playing
      in island 1: a1-b1, b1-c1, c1-d1, d1-e1, a2-b2, b2-c2, c2-d2, d2-e2, a3-b3, b3-c3, c3-d3, d3-e3
      in island 2: a5-b5, b5-c5, c5-d5, d5-e5, e5-f5, f5-g5, g5-h5, h5-i5, i5-j5, j5-k5, k5-l5, l5-m5, m5-n5, n5-o5, o5-p5, p5-q5, q5-r5

    Island 1 has mean -1 and is a number
    Island 2 has mean -9 and is a number
    The board has mean -10
    Left's best moves, 1 of 10:
      b1-b2 in island 1 scores -10 and loses
    Right's best moves, 1 of 29:
      a2-b2 in island 1 scores -10 and wins

    """
  with_tool(() => {
    expect run_command("--advise 1", input: input) == CommandResult { stdout }
  })
}

test "the number of moves to advise on is a whole number from 0 to 1,000,000" with scenarios {
  with_tool(() => {
    expect run_command("--help").stdout.contains("--advise N")
    for count in [" 1.5", " 1000001", " -1", "=-1", " all", " 99999999999999999999", "=", ""] {
      refused = run_command("--empty 2x2 --advise{count}")
      expect refused.exit_code == 2 and refused.stdout == ""
      expect refused.stderr.lines()[0].contains("--advise")
    }
  })
}
