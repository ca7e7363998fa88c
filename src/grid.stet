// A bitboard of any size, and the flood fill that splits it into islands.
import ./dyadic
import ./tiles { Player, Rules, Square, Tile, step_across, step_down, top_left }

// With no more squares than this, every value's whole part fits in a Dyadic.
pub const max_squares = dyadic.max_whole

// A set of squares, which are usually the free ones. A square is bit number row * width + column.
pub type Grid { pub readonly width: Size, pub readonly height: Size, words: List<u64> }

// A part of a board that no tile can reach into from outside. Its grid is cropped to fit it.
pub data Island { corner: Square, grid: Grid }

// A move, as which of the player's tiles is laid, and where the corner of its frame goes.
pub data Placement { player: Player, tile: Int, corner: Square }

pub fn Placement.tile_in(self, rules: Rules) -> read Tile { rules.tiles(@player)[@tile] }

// Returns the squares that it covers, in reading order, if its grid's corner is at `origin`.
pub fn Placement.squares(self, rules: Rules, origin: Square = top_left) -> List<Square> {
  corner = origin.plus(@corner)
  @tile_in(rules).squares.map(square => corner.plus(square))
}

pub type BadBoard = too_large | unknown_symbol(Square) | spaced

pub fn Grid.blank(width: Size, height: Size) -> Grid {
  Grid { width, height, words: List.filled((width * height).ceil_div(64), u64(0)) }
}

pub fn Grid.full(width: Size, height: Size) -> Grid {
  var grid = Grid.blank(width, height)
  for row in 0..height {
    for column in 0..width { grid.add(Square { row, column }) }
  }

  grid
}

// Reads a drawing in which a period is a free square. A letter, a # or a space is one that isn't.
pub fn Grid.parse(drawing: [u8]) -> Grid {
  lines = drawing.trim_end().split('\n').map(line => line.trim_end())

  // This comes first, since the spaces may be all that makes the board too large.
  if is_spaced(lines) { fail BadBoard.spaced }
  width = lines.map(line => line.size).max() else 0
  if i128(width) * lines.size > max_squares { fail BadBoard.too_large }

  var grid = Grid.blank(width, lines.size)
  for row, line in lines {
    for column, symbol in line {
      if symbol == '.' {
        grid.add(Square { row, column })
      } else if not is_mark(symbol) and symbol != ' ' {
        fail BadBoard.unknown_symbol(Square { row, column })
      }
    }
  }

  grid
}

fn is_mark(symbol: u8) -> Bool { symbol.is_letter() or symbol is '.' | '#' }

// Says whether the drawing is only single marks with spaces between. Those spaces could be either
// taken squares or mere gaps, like those in an island that the program prints.
fn is_spaced(lines: [[u8]]) -> Bool {
  lines.all(line => line.split(' ').all(word => word.size <= 1 and word.all(is_mark)))
    and lines.any(line => line.count(is_mark) >= 2)
}

// Returns a line for each row, in the form that `parse` reads.
pub fn Grid.drawing(self) -> List<Text> {
  List.filled_by(@height, row => {
    var line = ""
    for column in 0..@width {
      line.push(if @has(Square { row, column }) { '.' } else { '#' })
    }

    line
  })
}

pub inline fn Grid.index_of(self, square: Square) -> Int { square.row * @width + square.column }

inline fn Grid.covers(self, square: Square) -> Bool {
  0 <= square.row < @height and 0 <= square.column < @width
}

// A square that's off the board isn't in the set.
pub inline fn Grid.has(self, square: Square) -> Bool {
  if not @covers(square) { return false }
  index = @index_of(square)
  ((@words[index >> 6] >> (index & 63)) & 1) == 1
}

pub inline fn Grid.add(edit self, square: Square) {
  require @covers(square)

  index = @index_of(square)
  @words[index >> 6] |= u64(1) << (index & 63)
}

inline fn Grid.remove(edit self, square: Square) {
  require @covers(square)

  index = @index_of(square)
  @words[index >> 6] &= ~(u64(1) << (index & 63))
}

pub fn Grid.count(self) -> Int { @words.sum(word => word.count_ones()) }

// Visits the squares in reading order.
inline fn Grid.each_square<E>(self, visit: fn(Square) fails E) {
  for at, word in @words {
    var remaining = word
    while remaining != 0 {
      index = 64 * at + remaining.trailing_zeros()
      visit(Square { row: index / @width, column: index % @width })
      remaining &= remaining - 1
    }
  }
}

pub fn Grid.squares(self) -> List<Square> {
  var squares = List<Square>()
  @each_square(square => squares.push(square))
  squares
}

// Visits the corner of the tile's frame, for each place where the tile can be laid. It makes no
// list, since a deep search would hold one for every move in the game.
pub inline fn Grid.each_place<E>(self, tile: Tile, visit: fn(Square) fails E) {
  lead = tile.squares[0]
  @each_square(free => {
    corner = Square { row: free.row - lead.row, column: free.column - lead.column }
    if tile.squares[1..].all(square => @has(corner.plus(square))) { visit(corner) }
  })
}

// Returns every legal move, with Left's first.
pub fn Grid.placements(self, rules: Rules) -> List<Placement> {
  var placements = List<Placement>()
  for player in Player.all {
    for tile, shape in rules.tiles(player) {
      @each_place(shape, corner => placements.push(Placement { player, tile, corner }))
    }
  }

  placements
}

// Returns the rules without the tiles that none of the placements lays.
pub fn tiles_laid(placements: [Placement], rules: Rules) -> Rules {
  var laid = [List<Tile>(), List<Tile>()]
  for run in placements.chunks_by(placement => (placement.player, placement.tile)) {
    laid[Int(run[0].player)].push(run[0].tile_in(rules))
  }

  Rules.new(laid[0], laid[1])
}

// Returns what's still free once the tile has been laid at a corner that `each_place` visits.
pub fn Grid.after(self, tile: Tile, corner: Square) -> Grid {
  var rest = copy self
  for square in tile.squares { rest.remove(corner.plus(square)) }
  rest
}

// Returns the islands, in reading order of their first squares. The flood only passes between two
// squares if some move would cover both, so it leaves out those that no move can use.
pub fn Grid.islands(self, rules: Rules) -> List<Island> {
  var usable = Grid.blank(@width, @height), across = copy usable, down = copy usable
  for player in Player.all {
    for tile in rules.tiles(player) {
      @each_place(tile, corner => {
        for square in tile.squares { usable.add(corner.plus(square)) }
        for square in tile.joined_across { across.add(corner.plus(square)) }
        for square in tile.joined_down { down.add(corner.plus(square)) }
      })
    }
  }

  var islands = List<Island>()
  for seed in usable.squares() {
    if usable.has(seed) {
      islands.push(cropped(flood(edit usable, across, down, seed)))
    }
  }

  islands
}

// Takes the seed out of `dry`, with all that's joined to it, and returns those squares.
fn flood(edit dry: Grid, across: Grid, down: Grid, seed: Square) -> List<Square> {
  var wet: List<Square> = [seed], done = 0
  dry.remove(seed)
  while done < wet.size {
    square = wet[done]
    done += 1
    before = Square { ..square, column: square.column - 1 }
    above = Square { ..square, row: square.row - 1 }
    for (neighbor, is_joined) in [
      (square.plus(step_across), across.has(square)),
      (square.plus(step_down), down.has(square)),
      (before, across.has(before)),
      (above, down.has(above)),
    ] {
      if is_joined and dry.has(neighbor) {
        dry.remove(neighbor)
        wet.push(neighbor)
      }
    }
  }

  wet
}

fn cropped(squares: [Square]) -> Island {
  frame = tiles.frame_of(squares)
  var grid = Grid.blank(frame.width, frame.height)
  for square in squares { grid.add(frame.inside(square)) }
  Island { corner: frame.corner, grid }
}
