// Lets an island be searched without its caller knowing how many words its moves take.
import ./explorer { Explorer, Sizes }
import ./forms { Value }
import ./games { Games }
import ./grid { Grid }
import ./tiles { Player, Rules }

pub const max_moves = 128

pub type AnyExplorer = in_one_word(Explorer<1>) | in_two_words(Explorer<2>)

// A move's number is its place in `island.placements(rules)`.
pub fn AnyExplorer.new(island: Grid, rules: Rules) -> AnyExplorer {
  placements = island.placements(rules)
  sizes = Sizes.suiting(placements.size)
  if placements.size <= 64 {
    :in_one_word(Explorer.new<1>(island, rules, placements, sizes))
  } else {
    :in_two_words(Explorer.new<2>(island, rules, placements, sizes))
  }
}

// Returns the value of the whole island.
pub fn AnyExplorer.value(edit self, edit games: Games) -> Value {
  match edit self {
    :in_one_word(explorer) => explorer.value(edit games)
    :in_two_words(explorer) => explorer.value(edit games)
  }
}

// Returns the value of what a move leaves.
pub fn AnyExplorer.option(edit self, edit games: Games, move: Int) -> Value {
  match edit self {
    :in_one_word(explorer) => explorer.option(edit games, move)
    :in_two_words(explorer) => explorer.option(edit games, move)
  }
}

// Weighs what the player's move leaves beside another game, without finding its value. If their
// floor reaches the goal, this returns a number from the goal up to the floor, and otherwise one
// below the goal that's at least the floor.
pub fn AnyExplorer.floor_after(
  edit self,
  edit games: Games,
  move: Int,
  player: Player,
  other: Value,
  goal: Int,
) -> Int {
  match edit self {
    :in_one_word(explorer) => explorer.floor_after(edit games, move, player, other, goal)
    :in_two_words(explorer) => explorer.floor_after(edit games, move, player, other, goal)
  }
}

// Says whether the player's move wins, when the island is played beside another game.
pub fn AnyExplorer.wins_after(
  edit self,
  edit games: Games,
  move: Int,
  player: Player,
  other: Value,
) -> Bool {
  @floor_after(edit games, move, player, other, goal: 0) >= 0
}

pub fn AnyExplorer.positions_solved(self) -> Int {
  match self {
    :in_one_word(explorer) => explorer.positions_solved()
    :in_two_words(explorer) => explorer.positions_solved()
  }
}
