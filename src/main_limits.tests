// Tests of the command's limits on depth, denominators, time and memory. Work takes no time here,
// so test/limits.sh has the cases where it gives up.
import server/scenarios { CommandResult, run_command }
import ./main { unsolved, with_tool }

test "an island whose search goes 4,096 moves deep is refused" with scenarios {
  with_tool(() => {
    expect run_command("--empty 1x8192") == unsolved("an island is too large to solve")
  })
}

// Draws a Domineering island that's worth 1 / 2^halvings. Its head is worth 1/4, and each coil
// that's added above and to the right halves that.
fn snake(halvings: Int) -> Text {
  coils = halvings - 2
  var rows = List.filled(coils + 3, List.filled(4 * coils + 4, u8('#')))
  for (row, column) in [(0, 0), (1, 0), (2, 0), (2, 1), (2, 2), (2, 3), (3, 3)] {
    rows[row + coils - 1][column] = '.'
  }

  for coil in 0..coils {
    for (row, column) in [(2, 4), (2, 5), (1, 5), (0, 5), (3, 5), (1, 6), (1, 7), (2, 7)] {
      rows[row + coils - 1 - coil][column + 4 * coil] = '.'
    }
  }

  rows.map(line => line.utf8_lossy()).join("\n")
}

test "a denominator of 2^40 is answered, and a larger one is refused" with scenarios {
  set_time_limit(120s)
  with_tool(() => {
    expect run_command("", input: snake(40)).stdout.contains("The board is worth 1/1099511627776\n")
    expect run_command("", input: snake(41)) == unsolved("a value needs a denominator above 2^40")
  })
}

test "a limit is a whole number from 0 to 1,000,000" with scenarios {
  option = each("--seconds", "--memory")
  with_tool(() => {
    for limit in ["0", "1", "1000000"] {
      expect run_command("board {option} {limit}") == run_command("board")
    }

    for limit in [" 1.5", " 1000001", " -1", "=-1", " 1s", " 99999999999999999999", "=", ""] {
      refused = run_command("--empty 2x2 {option}{limit}")
      expect refused.exit_code == 2 and refused.stdout == ""
      expect refused.stderr.lines()[0].contains(option)
    }
  })
}

test "a board that's within the limits gets its whole answer" with scenarios {
  limited = """
    Island 1 is worth \{2|-1/2}
        a b c
      1 . . .
      2 . . .

    The board is worth \{2|-1/2}
    Whoever moves first wins.
    Left, moving first, wins by playing
      in island 1: b1-b2
    Right, moving first, wins by playing
      in island 1: a1-b1, b1-c1, a2-b2, b2-c2

    """
  lifted = """
    Island 1 is worth 1/2
        a b
      1 . #
      2 . #
      3 . .

    The board is worth 1/2
    Left wins, whoever moves first.
    Left, moving first, wins by playing
      in island 1: a2-a3
    Right, moving first, has no winning move.

    """
  with_tool(() => {
    expect run_command("--empty 2x3 --seconds 1 --memory 16") == CommandResult { stdout: limited }
    expect run_command("--seconds 0 --memory 0", input: ".#\n.#\n..\n")
      == CommandResult { stdout: lifted }
  })
}

test "the help gives each limit's default" with scenarios {
  (option, usual) = each(("--seconds N", "(120 by default)"), ("--memory N", "(2000 by default)"))
  with_tool(() => {
    expect run_command("--help").stdout
      .lines()
      .any(line => line.contains(option) and line.contains(usual))
  })
}
