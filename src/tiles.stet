// The shapes that the players lay.

// Rows count down from the top, and both start at 0.
pub data Square { row: Int, column: Int }

Square is Ordered

pub fn Square.plus(self, other: Square) -> Square {
  Square { row: @row + other.row, column: @column + other.column }
}

pub const top_left = Square { row: 0, column: 0 }
pub const step_across = Square { row: 0, column: 1 }
pub const step_down = Square { row: 1, column: 0 }

// The smallest rectangle around some squares.
pub data Frame { corner: Square, width: Int, height: Int }

pub fn frame_of(squares: [Square]) -> Frame {
  require not squares.is_empty()

  var Square { row: top, column: left } = squares[0], bottom = top, right = left
  for Square { row, column } in squares {
    (top, bottom) = (min(top, row), max(bottom, row))
    (left, right) = (min(left, column), max(right, column))
  }

  Frame {
    corner: Square { row: top, column: left },
    width: right - left + 1,
    height: bottom - top + 1,
  }
}

pub fn Frame.inside(self, square: Square) -> Square {
  Square { row: square.row - @corner.row, column: square.column - @corner.column }
}

// A shape in one piece. Its squares are in reading order, and are measured from its frame's corner.
pub type Tile {
  pub readonly width: Int,
  pub readonly height: Int,
  pub readonly squares: List<Square>,
  pub readonly joined_across: List<Square>,  // the squares that have another to their right
  pub readonly joined_down: List<Square>,    // and those that have another below them
}

pub table BadTile | message: Str {
  unknown_symbol  | "draw a tile with x for a square, . for a gap and / between rows"
  empty           | "a tile needs at least one x"
  in_pieces       | "a tile's squares have to be joined by their edges"
}

// Reads a drawing such as "xx/x.".
pub fn Tile.parse(drawing: Str) -> Tile {
  var squares = List<Square>()
  for row, line in drawing.split('/').list() {
    for column, symbol in line.bytes {
      match symbol {
        'x' => squares.push(Square { row, column })
        '.' => {}
        else => fail BadTile.unknown_symbol
      }
    }
  }

  if squares.is_empty() { fail BadTile.empty }
  if not is_one_piece(squares) { fail BadTile.in_pieces }
  Tile.of(squares)
}

fn Tile.of(drawn: [Square]) -> Tile {
  frame = frame_of(drawn)
  squares = drawn.map(square => frame.inside(square)).sorted()
  covered = Set.of(squares)
  Tile {
    width: frame.width,
    height: frame.height,
    squares,
    joined_across: squares.filter(square => covered.has(square.plus(step_across))),
    joined_down: squares.filter(square => covered.has(square.plus(step_down))),
  }
}

// Returns the tile as a turn or a reflection leaves it.
pub fn Tile.moved(self, image: fn(Square) -> Square) -> Tile { Tile.of(@squares.map(image)) }

fn is_one_piece(squares: [Square]) -> Bool {
  var unreached = Set.of(squares[1..]), edge: List<Square> = [squares[0]]
  while edge.pop() is some(square) {
    for (row, column) in [(0, 1), (1, 0), (0, -1), (-1, 0)] {
      neighbor = square.plus(Square { row, column })
      if unreached.swap_remove(neighbor) { edge.push(neighbor) }
    }
  }

  unreached.is_empty()
}

pub table Player | title: Str {
  left           | "Left"
  right          | "Right"
}

pub inline fn Player.opponent(self) -> Player {
  if self is :left { :right } else { :left }
}

// Returns an amount that's counted for Left as this player counts it.
pub inline fn Player.own(self, amount: Int) -> Int {
  if self is :left { amount } else { -amount }
}

// The tiles that each player may lay, as many times as they like.
pub type Rules { pub readonly left: List<Tile>, pub readonly right: List<Tile> }

// A tile that's listed twice counts once.
pub fn Rules.new(left: [Tile], right: [Tile]) -> Rules {
  Rules { left: Set.of(left).keys(), right: Set.of(right).keys() }
}

pub fn Rules.tiles(self, player: Player) -> [Tile] {
  match player {
    :left => @left
    :right => @right
  }
}

// Says whether both players always have the same moves.
pub fn Rules.is_impartial(self) -> Bool {
  @left.size == @right.size and @left.all(tile => @right.has(tile))
}
