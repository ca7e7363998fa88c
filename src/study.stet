// Solves one shape of island, by whichever method suits it, and keeps what's needed to judge its
// moves once the rest of the board is known.
import ./conflicts { Conflicts }
import ./explorer { Explorer, Sizes }
import ./forms { Value }
import ./games { Games }
import ./grid { Grid, Placement }
import ./nimbers { Nimbers }
import ./solver { Solver, TileSet, all_tiles }
import ./symmetry { Symmetries }
import ./tiles { Rules }

// An island with no more moves than this has few positions, and other islands have most of them
// too.
const few_moves = 12

type Method =
  | by_shapes(TileSet)
  | in_one_word(Explorer<1>)
  | in_two_words(Explorer<2>)
  | in_halves(Nimbers)

pub type Study {
  pub readonly island: Grid,
  pub readonly placements: List<Placement>,
  pub readonly value: Value,
  method: Method,
}

pub fn Study.of(edit solver: Solver, take island: Grid) -> Study {
  placements = island.placements(solver.rules)
  var method = method_for(edit solver, island, placements)
  value = match edit method {
    :by_shapes(set) => solver.island_value(island, set)
    :in_one_word(explorer) => explorer.value(edit solver.games)
    :in_two_words(explorer) => explorer.value(edit solver.games)
    :in_halves(found) => solver.games.nimber(found.whole)
  }

  Study { island, placements, value, method }
}

fn method_for(edit solver: Solver, island: Grid, placements: [Placement]) -> Method {
  if placements.size <= few_moves { return :by_shapes(all_tiles) }

  // A tile that fits nowhere mustn't hide that the game here is impartial or symmetric.
  fitting = grid.tiles_laid(placements, solver.rules)
  quicker_method(solver.rules, fitting, island, placements)
    else :by_shapes(solver.tile_set(fitting))
}

// Returns none if the island is best solved by shapes.
fn quicker_method(rules: Rules, fitting: Rules, island: Grid, placements: [Placement]) -> Method? {
  // A straight strip only breaks into shorter strips, so it has few shapes but many positions.
  if island.width == 1 or island.height == 1 { return none }

  // Here no position is better than another, so a search for a winner could skip hardly any.
  if fitting.is_impartial() { return impartial_method(rules, island, placements) }
  (symmetries, sizes) = (Symmetries.of(fitting), Sizes.suiting(placements.size))
  match placements.size {
    0..=64 => :in_one_word(Explorer.new<1>(island, rules, placements, symmetries, sizes))
    65..=128 => :in_two_words(Explorer.new<2>(island, rules, placements, symmetries, sizes))
    else => none
  }
}

fn impartial_method(rules: Rules, island: Grid, placements: [Placement]) -> Method? {
  lefts = placements[..placements.size / 2]
  if lefts.size > 64 { return none }
  found = try nimbers.solve(Conflicts.of<1>(island, rules, lefts), nimbers.usual_limit)

  // Right has the same moves, but may list its tiles in another order.
  options = placements.map(placement => {
    tile = rules.left.find(placement.tile_in(rules)) else panic("Left has the same tiles")
    twin = Placement { ..placement, player: :left, tile }
    found.options[lefts.find(twin) else panic("Left has the same moves")]
  })

  :in_halves(Nimbers { ..found, options })
}

// Returns the value of what's left after one of the placements.
pub fn Study.option(edit self, edit solver: Solver, move: Int) -> Value {
  match edit @method {
    :by_shapes(set) => {
      placement = @placements[move]
      solver.board_value(@island.after(placement.tile_in(solver.rules), placement.corner), set)
    }
    :in_one_word(explorer) => explorer.option(edit solver.games, move)
    :in_two_words(explorer) => explorer.option(edit solver.games, move)
    :in_halves(found) => solver.games.nimber(found.options[move])
  }
}

// With more moves than this, an island's options take longer to solve than the others take to add.
const many_moves = 22

pub fn Study.is_large(self) -> Bool { @placements.size > many_moves }

// Its options take longer to solve than even a slow total takes to add.
pub fn Study.is_huge(self) -> Bool { @placements.size > 2 * many_moves }

// Says whether `wins_after` and `floor_after` give answers.
pub fn Study.is_searched(self) -> Bool { @method is :in_one_word(_) | :in_two_words(_) }

// Says whether a placement wins for its player, when the island is played beside another game.
// Returns none if the method has no quicker way to tell than by the option's value.
pub fn Study.wins_after(edit self, edit games: Games, move: Int, other: Value) -> Bool? {
  (try @floor_after(edit games, move, other, 0)) >= 0
}

// The same, for any goal. If the player's floor reaches it, this returns a number from the goal up
// to the floor, and otherwise one below the goal that's at least the floor.
pub fn Study.floor_after(edit self, edit games: Games, move: Int, other: Value, goal: Int) -> Int? {
  player = @placements[move].player
  match edit @method {
    :in_one_word(explorer) => explorer.floor_after(edit games, move, player, other, goal)
    :in_two_words(explorer) => explorer.floor_after(edit games, move, player, other, goal)
    :by_shapes(_) | :in_halves(_) => none
  }
}

// Counts the islands that were solved here, and not by the Solver.
pub fn Study.solved_count(self) -> Int {
  match @method {
    :by_shapes(_) => 0
    :in_one_word(explorer) => explorer.solved_count()
    :in_two_words(explorer) => explorer.solved_count()
    :in_halves(found) => found.solved
  }
}
