// Adds up a board's islands, to find who wins and by which moves.
import ./forms { Value }
import ./grid { Grid, Island, Placement }
import ./solver { Solver }
import ./study { Study }
import ./sums { Search }
import ./tiles { Player, Rules, Square }

pub table Outcome | sentence: Str {
  left            | "Left wins, whoever moves first."
  right           | "Right wins, whoever moves first."
  first           | "Whoever moves first wins."
  second          | "Whoever moves first loses."
}

// Left wins by moving second if the total is at least zero, and Right does if it's at most zero.
table outcome_of(is_at_least_zero: Bool, is_at_most_zero: Bool) -> Outcome {
  true  | false => :left
  false | true  => :right
  false | false => :first
  true  | true  => :second
}

// The squares of the whole board that a tile covers.
pub data Move { player: Player, squares: List<Square> }

// A move wins if the player who makes it then wins the whole board.
pub data Finding { island: Island, value: Value, winning_moves: List<Move> }

// The board is worth the sum of the values in `total`.
pub data Analysis { findings: List<Finding>, total: List<Value>, outcome: Outcome, solved: Int }

// The total is left as several terms once adding an island takes more than `effort` comparisons.
pub fn analyze(edit solver: Solver, board: Grid, effort: Int) -> Analysis {
  // Islands of the same shape have the same value and the same winning moves.
  islands = board.islands(solver.rules)
  var studies = List<Study>(), by_shape = Map<Grid, Int>(), shapes = List<Int>()
  for island in islands {
    shape = by_shape.get_or_insert(island.grid, studies.size)
    if shape == studies.size { studies.push(Study.of(edit solver, island.grid)) }
    shapes.push(shape)
  }

  values = shapes.map(shape => studies[shape].value)
  total = sums.add_up(edit solver.games, values, effort)
  var search = Search.new(), winning = List<List<Placement>>(), findings = List<Finding>()
  is_at_least_zero = search.is_at_least_zero(edit solver.games, total)
  is_at_most_zero = search.is_at_most_zero(edit solver.games, total)
  outcome = outcome_of(is_at_least_zero, is_at_most_zero)
  for edit study in studies {
    winning.push(winning_moves(edit solver, edit search, edit study, Board {
      values,
      total,
      outcome,
      effort,
    }))
  }

  for i, island in take islands {
    moves = winning[shapes[i]].map(placement => move_of(placement, island.corner, solver.rules))
    findings.push(Finding { island, value: studies[shapes[i]].value, winning_moves: moves })
  }

  solved = solver.solved_count() + studies.sum(study => study.solved_count())
  Analysis { findings, total, outcome, solved }
}

table wins_moving_first(player: Player, outcome: Outcome) -> Bool {
  :left  | :left or :first  => true
  :right | :right or :first => true
  _      | _                => false
}

// What's known of the whole board.
data Board { values: [Value], total: [Value], outcome: Outcome, effort: Int }

fn winning_moves(
  edit solver: Solver,
  edit search: Search,
  edit study: Study,
  board: Board,
) -> List<Placement> {
  var moves = List<Placement>(), others: List<Value>? = none
  (least, most) = sums.bounds_without(board.total, study.value)
  for move, placement in copy study.placements {
    player = placement.player
    if not wins_moving_first(player, board.outcome) { continue }
    if study.is_searched() {
      // The rest of the board lies between two numbers, which settle most moves.
      (worst, best) = if player is :left { (least, most) } else { (most, least) }
      if not study.wins_after(edit solver, move, best) { continue }
      if study.wins_after(edit solver, move, worst) {
        moves.push(placement)
        continue
      }

      if others is none { others = add_up_others(edit solver, board, study.value) }
      if others is some([other]) {
        if study.wins_after(edit solver, move, other) { moves.push(placement) }
        continue
      }
    }

    remainder = study.option(edit solver, move)
    after = sums.exchanged(edit solver.games, board.total, study.value, remainder)
    wins = match player {
      :left => search.is_at_least_zero(edit solver.games, after)
      :right => search.is_at_most_zero(edit solver.games, after)
    }

    if wins { moves.push(placement) }
  }

  moves
}

fn add_up_others(edit solver: Solver, board: Board, value: Value) -> List<Value> {
  var others = copy board.values
  _ = others.remove(others.find(value) else panic("the island is on the board"))
  sums.add_up(edit solver.games, others, board.effort)
}

fn move_of(placement: Placement, island_corner: Square, rules: Rules) -> Move {
  corner = island_corner.plus(placement.corner)
  squares = placement.tile_in(rules).squares.map(square => corner.plus(square))
  Move { player: placement.player, squares }
}
