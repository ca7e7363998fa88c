// These tests run the real main on a simulated machine. This file has the winner, the values and
// the total, with the helpers that the other tests of the command in main_*.tests share.
import server/scenarios { CommandResult, run_command }
import ./plain_boards { Cells, Setup, random_setup }

pub const board = "..#.#\n..#.#\n###..\n"

pub fn with_tool(scene: fn()) {
  scenarios.run(main, autostart: false, files: [("board", board)], scene)
}

pub fn refusal(message: Str) -> CommandResult {
  CommandResult { exit_code: 2, stderr: "islands: {message}\n" }
}

pub fn unsolved(message: Str) -> CommandResult {
  CommandResult { exit_code: 1, stderr: "islands: {message}\n" }
}

pub fn tile_arguments(setup: Setup) -> Text {
  (setup.left.map(tile => "-l {tile}") + setup.right.map(tile => "-r {tile}")).join(" ")
}

pub fn board_input(setup: Setup) -> Text { setup.board.replace("/", "\n") }

pub fn names_of(moves: [Cells]) -> List<Text> {
  moves
    .map(cells => cells.map(((row, column)) => "{Char('a' + u8(column))}{row + 1}").join("-"))
    .sorted()
}

table announced(left_wins_first: Bool, right_wins_first: Bool) -> Str {
  true  | false => "Left wins, whoever moves first."
  false | true  => "Right wins, whoever moves first."
  true  | true  => "Whoever moves first wins."
  false | false => "Whoever moves first loses."
}

// Returns the moves that are listed for the player.
fn listed_moves(lines: [Str], title: Str) -> List<Text> {
  start = lines.find("{title}, moving first, wins by playing") else return []
  var names = List<Text>()
  for line in lines[start + 1..] {
    (_, some(listed)) = line.cut(':') else break
    for name in listed.split(',') { names.push(name.trim()) }
  }

  names.sorted()
}

test "the winner and the moves that it prints match a direct search" (seed: u64) with scenarios {
  setup = random_setup(seed, 6, 5, 14)
  (left, right) = (setup.winning_moves(is_left: true), setup.winning_moves(is_left: false))
  with_tool(() => {
    output = run_command(tile_arguments(setup), input: board_input(setup)).stdout
    lines = output.lines()
    expect lines.has(announced(not left.is_empty(), not right.is_empty()))
    expect listed_moves(lines, "Left") == names_of(left)
      and listed_moves(lines, "Right") == names_of(right)
  })
}

test "a board is read from a file or from standard input, and answered in full" with scenarios {
  stdout = """
    Island 1 is worth \{1|-1}
        a b
      1 . .
      2 . .

    Island 2 is worth 1/2
        d e
      1 . #
      2 . #
      3 . .

    The board is worth \{3/2|-1/2}
    Whoever moves first wins.
    Left, moving first, wins by playing
      in island 1: a1-a2, b1-b2
    Right, moving first, wins by playing
      in island 1: a1-b1, a2-b2

    """
  with_tool(() => {
    expect run_command("board") == CommandResult { stdout }
    expect run_command(each("", "-"), input: board) == CommandResult { stdout }
  })
}

test "a board with no moves is lost by whoever starts" with scenarios {
  stdout = """
    The board is worth 0
    Whoever moves first loses.
    Left, moving first, has no winning move.
    Right, moving first, has no winning move.

    """
  with_tool(() => {
    expect run_command("", input: each("", ".#\n#.")) == CommandResult { stdout }
  })
}

test "the options choose the board and the tiles" with scenarios {
  with_tool(() => {
    expect run_command("--empty 2x3").stdout.contains(`The board is worth {2|-1/2}`)
    expect run_command("-e 2x3 -l xx -r x/x").stdout.contains(`The board is worth {1/2|-2}`)
    expect run_command("-e 1x4 -l xx -l x/x").stdout.contains("The board is worth *2\n")
    expect run_command("-e 4x4 --full").stdout.contains("\nG1 = ")
    expect run_command("-e 2x2 --stats").stderr.starts_with("islands solved: ")
    expect run_command("--help").stdout.contains("usage")
  })
}

test "a tile may fit one island and not another" with scenarios {
  stdout = """
    Island 1 is worth *2
        a b c d e f
      1 . . . . . .

    Island 2 is worth -1
        h
      1 .
      2 .
      3 .

    The board is worth -1*2
    Right wins, whoever moves first.
    Left, moving first, has no winning move.
    Right, moving first, wins by playing
      in island 1: a1-b1-c1, b1-c1-d1, c1-d1-e1, d1-e1-f1

    """
  with_tool(() => {
    expect run_command("-l xxx -r xxx -r x/x/x", input: "......#.\n#######.\n#######.\n")
      == CommandResult { stdout }
  })
}

test "an island is worth a nimber if both players have the same tiles" with scenarios {
  input = ".....\n.....\n....#\n"
  stdout = """
    Island 1 is worth *3
        a b c d e
      1 . . . . .
      2 . . . . .
      3 . . . . #

    The board is worth *3
    Whoever moves first wins.
    Left, moving first, wins by playing
      in island 1: c1-d1
    Right, moving first, wins by playing
      in island 1: c1-d1

    """
  with_tool(() => {
    expect run_command("-l x/x -l xx -r xx -r x/x", input: input) == CommandResult { stdout }
  })
}

test "a total that takes too much effort is left in several terms" with scenarios {
  input = "..#...#....\n..#...#...."
  with_tool(() => {
    expect run_command("--effort 0", input: input).stdout
      .contains(`worth {{3|1}|{1/2|-3/2}} + {{2|0}|0}`)
  })
}

test "a term of the total that has a label is shown with its stops" with scenarios {
  input = "...#....#....\n...#....#....\n####....\n####...."
  total = `The board is worth {{{4|2}|2}|{{3/2|-1/2}|-1/2}} + G1`
  stops = "  G1 stops at 0 if Left starts and at 0 if Right does"
  with_tool(() => {
    expect run_command("--effort 0", input: input).stdout.contains("{total}\n{stops}\n")
  })
}

test "islands that add up to a number give one term, even with no effort" with scenarios {
  input = "...#...#...#...\n...#...#...#...\n"
  stdout = """
    Island 1 is worth \{2|-1/2}
        a b c
      1 . . .
      2 . . .

    Island 2 is worth \{2|-1/2}
        e f g
      1 . . .
      2 . . .

    Island 3 is worth \{2|-1/2}
        i j k
      1 . . .
      2 . . .

    Island 4 is worth \{2|-1/2}
        m n o
      1 . . .
      2 . . .

    The board is worth 3
    Left wins, whoever moves first.
    Left, moving first, wins by playing
      in island 1: a1-a2, b1-b2, c1-c2
      in island 2: e1-e2, f1-f2, g1-g2
      in island 3: i1-i2, j1-j2, k1-k2
      in island 4: m1-m2, n1-n2, o1-o2
    Right, moving first, has no winning move.

    """
  with_tool(() => {
    expect run_command("--effort 0", input: input) == CommandResult { stdout }
  })
}
