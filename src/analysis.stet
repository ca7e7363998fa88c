// Adds up a board's islands, to find who wins and by which moves.
import ./forms { Value }
import ./grid { Grid, Island }
import ./solver { Solver }
import ./sums { Search }
import ./tiles { Player, Square }

pub table Outcome | sentence: Str {
  left            | "Left wins, whoever moves first."
  right           | "Right wins, whoever moves first."
  first           | "Whoever moves first wins."
  second          | "Whoever moves first loses."
}

// Left wins by moving second if the total is at least zero, and Right does if it's at most zero.
table outcome_of(is_at_least_zero: Bool, is_at_most_zero: Bool) -> Outcome {
  true  | false => :left
  false | true  => :right
  false | false => :first
  true  | true  => :second
}

// The squares of the whole board that a tile covers.
pub data Move { player: Player, squares: List<Square> }

// A move wins if the player who makes it then wins the whole board.
pub data Finding { island: Island, value: Value, winning_moves: List<Move> }

// The board is worth the sum of the values in `total`.
pub data Analysis { findings: List<Finding>, total: List<Value>, outcome: Outcome }

// The total is left as several terms once adding an island takes more than `effort` comparisons.
pub fn analyze(edit solver: Solver, board: Grid, effort: Int) -> Analysis {
  var findings = List<Finding>(), search = Search.new()
  for island in take board.islands(solver.rules) {
    value = solver.island_value(island.grid)
    findings.push(Finding { island, value, winning_moves: [] })
  }

  total = sums.add_up(edit solver.games, findings.map(finding => finding.value), effort)
  for edit finding in findings {
    finding.winning_moves = winning_moves(edit solver, edit search, finding, total)
  }

  is_at_least_zero = search.is_at_least_zero(edit solver.games, total)
  is_at_most_zero = search.is_at_most_zero(edit solver.games, total)
  Analysis { findings, total, outcome: outcome_of(is_at_least_zero, is_at_most_zero) }
}

fn winning_moves(
  edit solver: Solver,
  edit search: Search,
  finding: Finding,
  total: [Value],
) -> List<Move> {
  Finding { island, value, .. } = finding
  var moves = List<Move>()
  for player in Player.all {
    for tile in copy solver.rules.tiles(player) {
      for corner in island.grid.places(tile) {
        remainder = solver.board_value(island.grid.after(tile, corner))
        after = sums.exchanged(edit solver.games, total, value, remainder)
        wins = match player {
          :left => search.is_at_least_zero(edit solver.games, after)
          :right => search.is_at_most_zero(edit solver.games, after)
        }

        if not wins { continue }
        squares = tile.squares.map(square => island.corner.plus(corner).plus(square))
        moves.push(Move { player, squares })
      }
    }
  }

  moves
}
