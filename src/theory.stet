// The theory of games that the claims are written in. Nothing here runs.
//
// It takes two textbook results as given. Nobody needs to move in a number while there's another
// game to move in, so a number has no options here. And a game with room for a number between the
// two players' options is the simplest such number, so it has no other form here.
part proofs/nimbers, proofs/order, proofs/reversing, proofs/sums, proofs/taxes, proofs/totals

import ./tiles { Player }

// A number, or else a choice of moves for each player. Its bounds are those of a Value.
pub spec type Game {
  pub readonly floor: Int,
  pub readonly ceiling: Int,
  pub readonly left: List<Game>,
  pub readonly right: List<Game>,
}
  claim @floor <= @ceiling
  claim if @left.size == 0 {
    @right.size == 0 and @floor == @ceiling
  } else {
    is_ceiling(@left, @ceiling) and is_floor(@right, @floor)
  }

pub spec fn is_ceiling(left: [Game], ceiling: Int) -> Bool {
  (every option in left { option.floor < ceiling })
    and (any option in left { option.floor + 1 == ceiling })
}

pub spec fn is_floor(right: [Game], floor: Int) -> Bool {
  (every option in right { option.ceiling > floor })
    and (any option in right { option.ceiling - 1 == floor })
}

pub spec fn ceiling_of(left: [Game]) -> Int {
  opaque

  claim left.size == 0 or is_ceiling(left, result)

  last = left.last() else return 0
  if left.size == 1 {
    last.floor + 1
  } else {
    max(ceiling_of(left[..left.size - 1]), last.floor + 1)
  }
}

pub spec fn floor_of(right: [Game]) -> Int {
  opaque

  claim right.size == 0 or is_floor(right, result)

  last = right.last() else return 0
  if right.size == 1 {
    last.ceiling - 1
  } else {
    min(floor_of(right[..right.size - 1]), last.ceiling - 1)
  }
}

pub spec fn number(half_units: Int) -> Game {
  Game { floor: half_units, ceiling: half_units, left: [], right: [] }
}

pub spec fn Game.is_number(self) -> Bool { @left.size == 0 }

pub spec fn Game.options(self, player: Player) -> [Game] {
  if player is :left { @left } else { @right }
}

// Says whether these options leave no choice of numbers between them.
pub spec fn is_choice(left: [Game], right: [Game]) -> Bool {
  left.size > 0 and right.size > 0 and floor_of(right) <= ceiling_of(left)
}

// The game with these options. It only means something if `is_choice` is true.
pub spec fn choice(left: [Game], right: [Game]) -> Game {
  if not is_choice(left, right) { return number(0) }
  Game { floor: floor_of(right), ceiling: ceiling_of(left), left, right }
}

// The number of positions in the game's tree, which is what inductions go by.
pub spec fn Game.size(self) -> Int {
  opaque

  claim result > 0
  claim every option in @left { option.size() < result }
  claim every option in @right { option.size() < result }

  1 + @left.sum(option => option.size()) + @right.sum(option => option.size())
}

// Conway's order: `a` is at most `b` if Left has no move in `a` to a game that's at least `b`, and
// Right has none in `b` to a game that's at most `a`.
pub spec fn at_most(a: Game, b: Game) -> Bool {
  opaque

  decreases a.size() + b.size()

  if a.is_number() and b.is_number() { return a.ceiling <= b.ceiling }
  (every option in a.left { not at_most(b, option) })
    and (every option in b.right { not at_most(option, a) })
}

pub spec fn equal(a: Game, b: Game) -> Bool { at_most(a, b) and at_most(b, a) }

pub spec fn is_as_good(a: Game, player: Player, b: Game) -> Bool {
  if player is :left { at_most(b, a) } else { at_most(a, b) }
}

// Says whether one of the player's options is at least as good for them as the goal.
pub spec fn reaches(options: [Game], player: Player, goal: Game) -> Bool {
  any option in options { is_as_good(option, player, goal) }
}

// Says whether a number lies between the two players' options.
pub spec fn fits(left: [Game], right: [Game], half_units: Int) -> Bool {
  not reaches(left, :left, number(half_units)) and not reaches(right, :right, number(half_units))
}

// The same game with the players' roles swapped.
pub spec fn negative(game: Game) -> Game {
  opaque

  claim result.floor == -game.ceiling and result.ceiling == -game.floor

  Game {
    floor: -game.ceiling,
    ceiling: -game.floor,
    left: game.right.map(option => negative(option)),
    right: game.left.map(option => negative(option)),
  }
}

// The games *0 up to *(count - 1). In each, either player can move to any earlier one.
pub spec fn nimbers(count: Int) -> [Game] {
  claim result.size == max(count, 0)
  claim count <= 0 or result[0] == number(0)
  claim every i in 1..count { result[i].floor == -1 and result[i].ceiling == 1 }

  if count <= 0 { return [] }
  earlier = nimbers(count - 1)
  earlier + [if count == 1 { number(0) } else { choice(earlier, earlier) }]
}

pub spec fn nimber(size: Int) -> Game {
  require size >= 0

  nimbers(size + 1)[size]
}

// The game with a number added to it.
pub spec fn shifted(game: Game, shift: Int) -> Game {
  opaque

  claim result.floor == game.floor + shift and result.ceiling == game.ceiling + shift

  Game {
    floor: game.floor + shift,
    ceiling: game.ceiling + shift,
    left: game.left.map(option => shifted(option, shift)),
    right: game.right.map(option => shifted(option, shift)),
  }
}

// Two games side by side. A move is a move in either of them.
pub spec fn sum(a: Game, b: Game) -> Game {
  opaque

  decreases (a.size() + b.size(), a.left.size + b.left.size + a.right.size + b.right.size + 1)
  claim a.floor + b.floor <= result.floor <= min(a.floor + b.ceiling, a.ceiling + b.floor)
  claim max(a.floor + b.ceiling, a.ceiling + b.floor) <= result.ceiling <= a.ceiling + b.ceiling

  if a.is_number() and b.is_number() { return number(a.ceiling + b.ceiling) }
  left = moves_in_sum(a, b, :left, a.left.size + b.left.size)
  right = moves_in_sum(a, b, :right, a.right.size + b.right.size)
  prove every i, option in a.left { left[i] == sum(option, b) }
  prove every i, option in b.left { left[a.left.size + i] == sum(a, option) }
  prove every i, option in a.right { right[i] == sum(option, b) }
  prove every i, option in b.right { right[a.right.size + i] == sum(a, option) }
  Game { floor: floor_of(right), ceiling: ceiling_of(left), left, right }
}

// The player's first `count` moves in the sum, starting with those in `a`.
spec fn moves_in_sum(a: Game, b: Game, player: Player, count: Int) -> [Game] {
  opaque

  require 0 <= count <= a.options(player).size + b.options(player).size
  decreases (a.size() + b.size(), count)
  claim result.size == count
  claim every i in 0..count {
    result[i]
      == if i < a.options(player).size {
        sum(a.options(player)[i], b)
      } else {
        sum(a, b.options(player)[i - a.options(player).size])
      }
  }

  if count == 0 { return [] }
  (in_a, in_b, last) = (a.options(player), b.options(player), count - 1)
  after = if last < in_a.size { sum(in_a[last], b) } else { sum(a, in_b[last - in_a.size]) }
  moves_in_sum(a, b, player, last) + [after]
}

// All of the games side by side.
pub spec fn total(games: [Game]) -> Game {
  claim result.floor >= games.sum(game => game.floor)
    and result.ceiling <= games.sum(game => game.ceiling)
  claim every game in games {
    result.floor <= games.sum(other => other.ceiling) - game.ceiling + game.floor
  }

  last = games.last() else return number(0)
  sum(total(games[..games.size - 1]), last)
}

// Trading `a` for `b` is just the same as trading `c` for `d`, whatever else is in play.
pub spec fn same_trade(a: Game, b: Game, c: Game, d: Game) -> Bool {
  opaque

  every x: Game {
    every y: Game {
      at_most(sum(a, x), sum(b, y)) == at_most(sum(c, x), sum(d, y))
        and at_most(sum(b, y), sum(a, x)) == at_most(sum(d, y), sum(c, x))
    }
  }
}
