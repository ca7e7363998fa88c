// Canonical values as a textbook works them out, for boards whose whole game trees are too large.
// It shares nothing with the real code, and has no numbers, bounds, symmetries or search.
import ./plain_boards { Cells, Setup, random_setup }
import ./plain_games { Node, Plain }

// Each canonical form is stored once, so equal games have the same number.
pub type Textbook { plain: Plain, numbers: Map<Node, Int>, sums: Map<(Int, Int), Int> }

pub fn Textbook.new() -> Textbook { Textbook { plain: Plain.new(), numbers: Map(), sums: Map() } }

// Returns the game with just these options, without simplifying it.
pub fn Textbook.stored(edit self, left: [Int], right: [Int]) -> Int {
  node = Node { left: left.sorted(), right: right.sorted() }
  if @numbers.get(node) is some(game) { return game }
  game = @plain.game(node.left, node.right)
  @numbers[node] = game
  game
}

// The number numerator / denominator, by Conway's construction.
pub fn Textbook.number(edit self, numerator: Int, denominator: Int) -> Int {
  if denominator > 1 {
    if numerator % 2 == 0 { return @number(numerator / 2, denominator / 2) }
    below = @number(numerator - 1, denominator)
    above = @number(numerator + 1, denominator)
    return @stored([below], [above])
  }

  if numerator == 0 { return @stored([], []) }
  nearer = @number(numerator - numerator.sign(), 1)
  if numerator > 0 { @stored([nearer], []) } else { @stored([], [nearer]) }
}

pub fn Textbook.negative(edit self, game: Int) -> Int {
  var done = Map<Int, Int>()
  @negated(game, edit done)
}

fn Textbook.negated(edit self, game: Int, edit done: Map<Int, Int>) -> Int {
  if done.get(game) is some(known) { return known }
  node = copy @plain.nodes[game]
  left = node.right.map(option => @negated(option, edit done))
  right = node.left.map(option => @negated(option, edit done))
  negative = @stored(left, right)
  done[game] = negative
  negative
}

pub fn Textbook.sum(edit self, a: Int, b: Int) -> Int {
  if @sums.get((min(a, b), max(a, b))) is some(known) { return known }
  (first, second) = (copy @plain.nodes[a], copy @plain.nodes[b])
  left = first.left.map(option => @sum(option, b)) + second.left.map(option => @sum(a, option))
  right = first.right.map(option => @sum(option, b)) + second.right.map(option => @sum(a, option))
  total = @reduced(left, right)
  @sums[(min(a, b), max(a, b))] = total
  total
}

// Says whether the player wins the game if their opponent starts.
pub fn Textbook.wins_second(edit self, game: Int, is_left: Bool) -> Bool {
  zero = @stored([], [])
  @is_as_good(game, zero, is_left)
}

fn Textbook.is_as_good(edit self, a: Int, b: Int, is_left: Bool) -> Bool {
  if is_left { @plain.is_at_most(b, a) } else { @plain.is_at_most(a, b) }
}

// The options have to be canonical.
fn Textbook.reduced(edit self, left: [Int], right: [Int]) -> Int {
  best_left = @undominated(left, true)
  best_right = @undominated(right, false)
  game = @stored(best_left, best_right)
  far_left = best_left.flat_map(option => @bypassed(option, game, true))
  far_right = best_right.flat_map(option => @bypassed(option, game, false))
  last_left = @undominated(far_left, true)
  last_right = @undominated(far_right, false)
  @stored(last_left, last_right)
}

fn Textbook.undominated(edit self, options: [Int], is_left: Bool) -> List<Int> {
  distinct = Set.of(options).keys()
  distinct.filter(a => not distinct.any(b => b != a and @is_as_good(b, a, is_left)))
}

// If the opponent has an answer that leaves the player no better off, the option is replaced by the
// player's options after that answer.
fn Textbook.bypassed(edit self, option: Int, game: Int, is_left: Bool) -> List<Int> {
  for answer in @options(option, not is_left) {
    if @is_as_good(game, answer, is_left) {
      return @options(answer, is_left).flat_map(next => @bypassed(next, game, is_left))
    }
  }

  [option]
}

pub fn Textbook.options(self, game: Int, is_left: Bool) -> List<Int> {
  if is_left { @plain.nodes[game].left } else { @plain.nodes[game].right }
}

// A set of a board's free squares, with a bit for each.
pub type Squares = i128

data Move { squares: Squares, is_left: Bool }

// A board with up to 127 free squares, and what's been found out about the positions on it.
pub type Board {
  free: Cells,
  moves: List<Move> = [],
  values: Map<Squares, Int> = Map(),
  winners: Map<(Squares, Bool), Bool> = Map(),
}

pub fn Board.of(setup: Setup) -> Board {
  var board = Board { free: setup.free() }
  for (tiles, is_left) in [(setup.left, true), (setup.right, false)] {
    for cells in plain_boards.moves(board.free, tiles) {
      board.moves.push(Move { squares: board.squares_of(cells), is_left })
    }
  }

  board
}

pub fn Board.all(self) -> Squares { @squares_of(@free) }

pub fn Board.squares_of(self, cells: Cells) -> Squares {
  var squares: Squares = 0
  for cell in cells {
    squares |= i128(1) << (@free.find(cell) else panic("the cell is free"))
  }

  squares
}

// Returns the value of a position, as the sum of its groups of moves that overlap.
pub fn Board.value(edit self, edit book: Textbook, free: Squares) -> Int {
  var groups = List<Squares>()
  for move in @moves {
    if (move.squares & ~free) != 0 { continue }
    var group = move.squares, at = 0
    while at < groups.size {
      if (groups[at] & move.squares) != 0 { group |= groups.swap_remove(at) } else { at += 1 }
    }

    groups.push(group)
  }

  var total = book.stored([], [])
  for group in groups {
    value = @group_value(edit book, group)
    total = book.sum(total, value)
  }

  total
}

fn Board.group_value(edit self, edit book: Textbook, group: Squares) -> Int {
  if @values.get(group) is some(known) { return known }
  var left = List<Int>(), right = List<Int>()
  for move in @moves.filter(move => (move.squares & ~group) == 0) {
    option = @value(edit book, group & ~move.squares)
    if move.is_left { left.push(option) } else { right.push(option) }
  }

  value = book.reduced(left, right)
  @values[group] = value
  value
}

// Says whether the player who is to move wins, by a direct search that uses no theory.
pub fn Board.wins_first(edit self, free: Squares, is_left: Bool) -> Bool {
  if @winners.get((free, is_left)) is some(known) { return known }
  wins = @moves
    .filter(move => move.is_left == is_left and (move.squares & ~free) == 0)
    .any(move => not @wins_first(free & ~move.squares, not is_left))
  @winners[(free, is_left)] = wins
  wins
}

test "the textbook's value equals the whole game tree, and can't be simplified" (seed: u64) {
  setup = random_setup(seed, 5, 4, 11)
  var book = Textbook.new(), board = Board.of(setup)
  value = board.value(edit book, board.all())
  whole = setup.game_tree(edit book.plain)
  expect book.plain.is_equal(value, whole) and book.plain.is_simplest(value)
  for is_left in [true, false] {
    expect board.wins_first(board.all(), is_left) == not setup.winning_moves(is_left).is_empty()
  }
}
