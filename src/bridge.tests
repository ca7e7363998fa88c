// Carries games and boards between the real code and the plain models.
import random
import ./analysis { Analysis, MoveCount }
import ./dyadic
import ./forms { Value, zero }
import ./games { Games }
import ./grid { Grid }
import ./plain_boards { Cells, Setup }
import ./plain_cooling
import ./plain_games { Plain }
import ./solver { Solver }
import ./textbook { Textbook }
import ./tiles { Rules, Square, Tile }

pub fn grid_of(setup: Setup) -> Grid { Grid.parse(setup.board.replace("/", "\n")) }

pub fn rules_of(setup: Setup) -> Rules {
  Rules.new(setup.left.map(tile => Tile.parse(tile)), setup.right.map(tile => Tile.parse(tile)))
}

pub fn analysis_of(setup: Setup, effort: Int = 1_000_000, advised: MoveCount? = none) -> Analysis {
  var solver = Solver.new(rules_of(setup))
  analysis.analyze(edit solver, grid_of(setup), effort, advised)
}

pub fn cells_at(corner: Square, squares: [Square]) -> Cells {
  squares.map(square => (corner.row + square.row, corner.column + square.column))
}

pub fn places_of(tile: Tile, board: Grid) -> List<Square> {
  var corners = List<Square>()
  board.each_place(tile, corner => corners.push(corner))
  corners
}

pub fn units_of(steps: Int) -> Int { steps * (dyadic.one / plain_cooling.steps) }

pub fn game_of(edit games: Games, left: [Value], right: [Value]) -> Value {
  var options = games.no_options()
  for option in left { games.offer_left(edit options, option) }
  for option in right { games.offer_right(edit options, option) }
  games.reduce(options)
}

pub fn sum_of(edit games: Games, values: [Value]) -> Value {
  var total = zero
  for value in values { total = games.sum(total, value) }
  total
}

// Returns the value of each of the model's games.
pub fn values_of(edit games: Games, plain: Plain) -> List<Value> {
  var values = List<Value>()
  for node in plain.nodes {
    value = game_of(edit games, node.left.map(i => values[i]), node.right.map(i => values[i]))
    values.push(value)
  }

  values
}

// Most of these are hot, and have several options that are best at different taxes.
pub fn hot_values(edit games: Games, seed: u64, count: Int) -> List<Value> {
  var rng = random.new(seed), values: List<Value> = [zero]
  while values.size < count {
    sides = [1, -1].map(sign => List.filled_by(1 + rng.below(3), _ => {
      values[rng.below(values.size)].shifted(sign * (rng.below(6) - 1) * forms.whole_move / 2)
    }))

    value = game_of(edit games, sides[0], sides[1])
    values.push(if games.forms.depth(value.form) <= 5 { value } else { zero })
  }

  values
}

// Adds a value to the model, option by option, just as it's stored.
pub fn spelled_out(edit plain: Plain, games: Games, value: Value) -> Int {
  var done = Map<Value, Int>()
  spell_out(edit plain, games, value, edit done)
}

fn spell_out(edit plain: Plain, games: Games, value: Value, edit done: Map<Value, Int>) -> Int {
  if value.is_number() { return plain.number(value.left_stop(), dyadic.one) }
  if done.get(value) is some(game) { return game }
  left = games.forms.left(value.form)
    .map(option => spell_out(edit plain, games, option.shifted(value.ceiling), edit done))
  right = games.forms.right(value.form)
    .map(option => spell_out(edit plain, games, option.shifted(value.ceiling), edit done))
  game = plain.game(left, right)
  done[value] = game
  game
}

// Adds a value to the textbook just as it's stored, so it only matches a canonical form if it's
// one.
pub fn copied_into(edit book: Textbook, games: Games, value: Value) -> Int {
  var done = Map<Value, Int>()
  copy_into(edit book, games, value, edit done)
}

fn copy_into(edit book: Textbook, games: Games, value: Value, edit done: Map<Value, Int>) -> Int {
  if done.get(value) is some(game) { return game }
  left = games.forms.left(value.form)
    .map(option => copy_into(edit book, games, option.shifted(value.ceiling), edit done))
  right = games.forms.right(value.form)
    .map(option => copy_into(edit book, games, option.shifted(value.ceiling), edit done))
  game = if value.is_number() {
    book.number(value.left_stop(), dyadic.one)
  } else {
    book.stored(left, right)
  }

  done[value] = game
  game
}
