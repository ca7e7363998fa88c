// Tests of how the command reads a board and tiles, and which it refuses.
import server/scenarios { CommandResult, run_command, write_file }
import ./main { refusal, with_tool }

test "letters are taken squares, lines may end in CR LF, and column aa follows z" with scenarios {
  input = "{"L".repeat(24)}...R.\r\n{"o".repeat(24)}x..R.\r\n{"#".repeat(26)}.\r\n"
  stdout = """
    Island 1 is worth \{1|-1}
         y  z aa
      1  .  .  .
      2  #  .  .
      3  #  #  .

    Island 2 is worth 1
        ac
      1  .
      2  .

    The board is worth \{2|0}
    Whoever moves first wins.
    Left, moving first, wins by playing
      in island 1: z1-z2, aa1-aa2, aa2-aa3
    Right, moving first, wins by playing
      in island 1: z2-aa2

    """
  with_tool(() => {
    expect run_command("", input: input) == CommandResult { stdout }
  })
}

test "a space is a taken square, unless the whole board is spaced" with scenarios {
  beside = """
    Island 1 is worth \{1|-1}
        a b
      1 . .
      2 . .

    Island 2 is worth 1
        d
      1 .
      2 .

    The board is worth \{2|0}
    Whoever moves first wins.
    Left, moving first, wins by playing
      in island 1: a1-a2, b1-b2
    Right, moving first, wins by playing
      in island 1: a1-b1, a2-b2

    """
  indented = """
    Island 1 is worth 1
        b
      1 .
      2 .
      3 .

    The board is worth 1
    Left wins, whoever moves first.
    Left, moving first, wins by playing
      in island 1: b1-b2, b2-b3
    Right, moving first, has no winning move.

    """
  walled = """
    Island 1 is worth 1
        a
      1 .
      2 .

    Island 2 is worth 1
        c
      1 .
      2 .

    The board is worth 2
    Left wins, whoever moves first.
    Left, moving first, wins by playing
      in island 1: a1-a2
      in island 2: c1-c2
    Right, moving first, has no winning move.

    """
  with_tool(() => {
    expect run_command("", input: ".. .\n.. .\n") == CommandResult { stdout: beside }
    expect run_command("", input: " .\n .\n .\n") == CommandResult { stdout: indented }
    expect run_command("", input: ". .\n. .\n##\n") == CommandResult { stdout: walled }
  })
}

test "a board with spaces between its squares is refused" with scenarios {
  spaced = refusal("leave out the spaces between squares, or draw taken squares as #")
  with_tool(() => {
    expect run_command("", input: ". .\n. .\n") == spaced
    write_file("board.txt", "  . # . \n\n  a .  .\n  .\n")
    expect run_command("board.txt --advise 1") == spaced
  })
}

test "a byte-order mark is refused as a bad symbol" with scenarios {
  with_tool(() => {
    expect run_command("", input: "\u{feff}..\n..\n")
      == refusal("line 1, column 1: draw a free square as . and a taken one as # or a letter")
  })
}

test "bad input is refused" with scenarios {
  too_large = refusal("a board can have at most 1,000,000 squares")
  with_tool(() => {
    expect run_command("x") == refusal(`"x": no such file or folder`)
    expect run_command("", input: "..\n.?")
      == refusal("line 2, column 2: draw a free square as . and a taken one as # or a letter")
    expect run_command("board -r x.x")
      == refusal("--right: a tile's squares have to be joined by their edges")
    for size in ["4", "4x", "0x3", "3x-1", "2x2x2"] {
      expect run_command("-e {size}") == refusal("--empty: expected rows and columns, such as 4x5")
    }

    expect run_command("-e 1001x1000") == too_large
    expect run_command("-e 9223372036854775807x2") == too_large
    expect run_command("board -e 2x2").stderr.contains("give either a FILE or --empty")
  })
}
