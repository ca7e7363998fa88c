// islands [FILE]
//
// Reads a board, and prints what each of its islands is worth, who wins and where to play.
import cli
import io
import system
import tasks
import ./analysis { MoveCount }
import ./budget { Budget, Limit, Overrun }
import ./decimals
import ./dyadic
import ./games
import ./grid { Grid }
import ./report
import ./solver { Solver }
import ./sums
import ./tiles { Rules, Tile }

// Finds the value of each island on a board, who wins, and where to play. Draw the board with . for
// a free square and # for a taken one. Draw a tile with x for a square, . for a gap and / between
// rows, as in xx/x.
data Options {
  file: cli.FileOrDash?,     // the board, if it isn't on standard input
  empty: Text?,              // use an empty board of this size, such as 4x5
  left: List<Text>,          // a tile that Left may lay (x/x if there's none)
  right: List<Text>,         // a tile that Right may lay (xx if there's none)
  full: Bool,                // spell out the values that are too long for a line
  decimal: Bool,             // write 0.5 for 1/2, where four digits after the point are enough
  advise: MoveCount?,        // give means, temperatures and each player's best N moves
  effort: Size = 1_000_000,  // split the total if an addition takes more comparisons
  seconds: Limit = 120,      // give up after N seconds of processor time, or never if 0
  memory: Limit = 2000,      // give up at N megabytes of memory, or never if 0
  stats: Bool,               // say on standard error how much work it took
} where file is none or empty is none, "give either a FILE or --empty"

Options is cli.Cli {
  file as "FILE",
  empty as "-e --empty ROWSxCOLUMNS",
  left as "-l --left TILE",
  right as "-r --right TILE"
}

type Failure = unsolved(Text) | bad_input(Text) | write_failed(Text)

fn read_tiles(option: Str, drawings: [Text], usual: Str) -> List<Tile> {
  {
    if drawings.is_empty() {
      [Tile.parse(usual)]
    } else {
      drawings.map(drawing => Tile.parse(drawing))
    }
  } catch e {
    fail Failure.bad_input("{option}: {e.message}")
  }
}

fn too_large() -> Failure {
  :bad_input("a board can have at most {grid.max_squares.with_commas()} squares")
}

fn empty_board(size: Str) -> Grid {
  (before, after) = size.cut('x')
  (some(rows), some(columns)) = (before.to_int(), (after else "").to_int()) else fail bad_size()
  if rows < 1 or columns < 1 { fail bad_size() }
  if i128(rows) * columns > grid.max_squares { fail too_large() }
  Grid.full(columns, rows)
}

fn bad_size() -> Failure {
  :bad_input("--empty: expected rows and columns, such as 4x5")
}

fn read_board(file: cli.FileOrDash?) -> Grid {
  // The longest drawing of a board has one column, with CR LF after each square.
  drawing = io.reader_or_stdin(file?.path()).read_all(3 * grid.max_squares) catch e {
    fail if e.reason is :too_large { too_large() } else { Failure.bad_input("{e}") }
  }

  Grid.parse(drawing) catch e {
    fail match e {
      :too_large => too_large()
      :spaced =>
        Failure.bad_input("leave out the spaces between squares, or draw taken squares as #")
      :unknown_symbol(square) => Failure.bad_input(
        "line {square.row + 1}, column {square.column + 1}: draw a free square as . and a taken one as # or a letter"
      )
    }
  }
}

// All that's printed for a board that's solved.
data Answer { text: Text, statistics: Text }

fn solve(rules: Rules, board: Grid, options: Options) -> Answer {
  var solver = Solver.new(rules)
  found = analysis.analyze(edit solver, board, options.effort, options.advise) catch e {
    fail Failure.unsolved(match e {
      games.TooFine(_) => "a value needs a denominator above 2^{dyadic.fraction_bits}"
      sums.DeepTotal(_) => "the total is more than {sums.deepest_term.with_commas()} moves deep"
      TooDeep(_) => "an island is too large to solve"
    })
  }

  var text = ""
  report.write(found, solver.games.forms, options.full, line => {
    if options.decimal { text.add("{decimals.rewrite(line)}\n") } else { text.add("{line}\n") }
  })

  Answer { text, statistics: statistics(solver, found.positions_solved) }
}

fn give_up(overrun: Overrun) -> never {
  message = match overrun {
    :time(limit) => "gave up after {limit} s; raise --seconds, or use 0 for no limit"
    :memory(limit) => "gave up at {limit} MB; raise --memory, or use 0 for no limit"
  }

  tasks.quit(report_error(1, message))
}

fn run(options: Options) {
  // Nothing is printed until the limits have ended, and then nothing gives up.
  claim before io.with_stdout(_) { Budget.spend_on returned _ }
  claim never uses Stdout except [io.with_stdout]
  claim before give_up(_) { io.with_stdout never called }

  rules =
    Rules.new(read_tiles("--left", options.left, "x/x"), read_tiles("--right", options.right, "xx"))
  board = if options.empty is some(size) { empty_board(size) } else { read_board(options.file) }
  allowed = Budget { seconds: options.seconds, megabytes: options.memory }
  answer = allowed.spend_on(give_up, () => solve(rules, board, options))
  io.with_stdout(add => add(answer.text)) catch e {
    fail Failure.write_failed("the output is incomplete: {e.text()}")
  }

  if options.stats { io.print_error(answer.statistics) }
}

// What this calls islands are the positions that were solved, whichever way that was done.
fn statistics(solver: Solver, positions_solved: Int) -> Text {
  islands = positions_solved.with_commas()
  forms = solver.games.forms.count().with_commas()
  comparisons = solver.games.order.comparisons.with_commas()
  "islands solved: {islands}, forms stored: {forms}, comparisons: {comparisons}"
}

fn report_error(exit_code: u8, message: Str) -> u8 {
  io.report(exit_code, "islands: {system.unquoted_line(message)}")
}

fn main() -> u8 {
  options = cli.read<Options>("islands") catch e { return cli.report(e) }
  run(options) catch failure {
    return match failure {
      :unsolved(message) => report_error(1, message)
      :bad_input(message) => report_error(2, message)
      :write_failed(message) => report_error(3, message)
    }
  }

  0
}
