// Finds the values of straight strips. A move leaves two shorter strips, so a length is all that
// there is to a position, and nothing has to be flooded.
import ./forms { Value }
import ./games { Games }
import ./grid { Grid }
import ./tiles { Player, Rules }

pub type Direction = flat | upright

pub data Strip { direction: Direction, length: Size }

// Returns none unless the island is a single row or column.
pub inline fn Strip.of(island: Grid) -> Strip? {
  if island.height == 1 { return Strip { direction: :flat, length: island.width } }
  if island.width == 1 { return Strip { direction: :upright, length: island.height } }
  none
}

// A straight tile.
data Bar { player: Player, length: Size }

// What's known about the strips that lie in one direction.
pub type Strips {
  bars: List<Bar>,
  is_impartial: Bool,
  values: List<Value?> = [],  // by length
}

pub fn Strips.new(rules: Rules, direction: Direction) -> Strips {
  var bars = List<Bar>()
  for player in Player.all {
    for tile in rules.tiles(player) {
      thickness = if direction is :flat { tile.height } else { tile.width }
      if thickness == 1 { bars.push(Bar { player, length: tile.squares.size }) }
    }
  }

  Strips { bars, is_impartial: rules.is_impartial() }
}

pub fn Strips.positions_solved(self) -> Int { @values.count(value => value is not none) }

pub fn Strips.value(edit self, edit games: Games, length: Size) -> Value {
  // This keeps the search within the stack. It takes a level for each move in the game.
  max_depth 4096

  @values.grow_to(length + 1, none)
  if @values[length] is some(known) { return known }

  value = if @is_impartial {
    @least_unreached(edit games, length)
  } else {
    @try_every_move(edit games, length)
  }

  @values[length] = value
  value
}

// A move in the far half leaves the same two strips as one in the near half, so only those are
// tried.
fn Strips.try_every_move(edit self, edit games: Games, length: Size) -> Value {
  var options = games.no_options()
  for bar in copy @bars {
    rest = length - bar.length
    for before in 0..=rest.floor_div(2) {
      first = @value(edit games, before)
      second = @value(edit games, rest - before)
      after = games.sum(first, second)
      games.offer(edit options, bar.player, after)
    }
  }

  games.reduce(options)
}

// A game's nimber is the least that none of its options has. A long strip's can be in the hundreds,
// which is far too large to find by comparing and reducing.
fn Strips.least_unreached(edit self, edit games: Games, length: Size) -> Value {
  var is_reached = List<Bool>()
  for bar in @bars.filter(bar => bar.player is :left) {
    rest = length - bar.length
    for before in 0..=rest.floor_div(2) {
      first = @value(edit games, before)
      second = @value(edit games, rest - before)
      after = games.size_of_nimber(first) ^ games.size_of_nimber(second)
      is_reached.grow_to(after + 1, false)
      is_reached[after] = true
    }
  }

  games.nimber(is_reached.find(false) else is_reached.size)
}
