// Adds up a board's islands, to find who wins and by which moves.
import ./forms { Value, zero }
import ./grid { Grid, Island }
import ./solver { Solver }
import ./tiles { Player, Square }

pub table Outcome | sentence: Str {
  left            | "Left wins, whoever moves first."
  right           | "Right wins, whoever moves first."
  first           | "Whoever moves first wins."
  second          | "Whoever moves first loses."
}

// Left wins by moving second if the total is at least zero, and Right does if it's at most zero.
table outcome_of(is_at_least_zero: Bool, is_at_most_zero: Bool) -> Outcome {
  true  | false => :left
  false | true  => :right
  false | false => :first
  true  | true  => :second
}

// The squares of the whole board that a tile covers.
pub data Move { player: Player, squares: List<Square> }

// A move wins if the player who makes it then wins the whole board.
pub data Finding { island: Island, value: Value, winning_moves: List<Move> }

pub data Analysis { findings: List<Finding>, total: Value, outcome: Outcome }

pub fn analyze(edit solver: Solver, board: Grid) -> Analysis {
  var findings = List<Finding>()
  for island in take board.islands(solver.rules) {
    value = solver.island_value(island.grid)
    findings.push(Finding { island, value, winning_moves: [] })
  }

  // The largest island goes last, so that the sum of the others is known too.
  by_size = List.filled_by(findings.size, i => i).sorted_by(i => findings[i].island.grid.count())
  var total = zero, others = zero
  for i in by_size {
    others = total
    total = solver.games.sum(total, findings[i].value)
  }

  for i, edit finding in findings {
    // Left wins by a move to `after` if after + total - value is at least zero. Subtracting the
    // largest value is slow, so there the sum of the others stands in for total - value.
    (debit, rest) = if i == by_size.last() { (zero, others) } else { (finding.value, total) }
    finding.winning_moves = winning_moves(edit solver, finding.island, debit, rest)
  }

  outcome = outcome_of(solver.games.is_at_most(zero, total), solver.games.is_at_most(total, zero))
  Analysis { findings, total, outcome }
}

// The rest of the board is worth `rest - debit`.
fn winning_moves(edit solver: Solver, island: Island, debit: Value, rest: Value) -> List<Move> {
  var moves = List<Move>()
  for player in Player.all {
    for tile in copy solver.rules.tiles(player) {
      for corner in island.grid.places(tile) {
        after = solver.board_value(island.grid.after(tile, corner))
        minus_after = solver.games.negative(after)
        loss = solver.games.sum(debit, minus_after)
        wins = match player {
          :left => solver.games.is_at_most(loss, rest)
          :right => solver.games.is_at_most(rest, loss)
        }

        if not wins { continue }
        squares = tile.squares.map(square => island.corner.plus(corner).plus(square))
        moves.push(Move { player, squares })
      }
    }
  }

  moves
}
