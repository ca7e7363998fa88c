// Solves one shape of island, by whichever method suits it, and keeps what's needed to judge its
// moves once the rest of the board is known.
import ./any_explorer { AnyExplorer }
import ./conflicts { Conflicts }
import ./dyadic
import ./forms { Value }
import ./grid { Grid, Placement }
import ./nimbers { Nimbers }
import ./solver { Solver, TileSet, all_tiles }
import ./strips { Strip }
import ./tiles { Rules }

// An island with no more moves than this has few positions, and other islands have most of them
// too.
const few_moves = 12

// These are the four ways in README.md.
type Method =
  | by_lengths(Strip, TileSet)
  | by_search(AnyExplorer)
  | in_halves(Nimbers)
  | by_shapes(TileSet)

pub type Study {
  pub readonly island: Grid,
  pub readonly placements: List<Placement>,  // a move's number is its place in this list
  pub readonly value: Value,
  pub readonly is_short: Bool,  // no game here lasts long enough to need too fine a fraction
  method: Method,
}

pub fn Study.of(edit solver: Solver, take island: Grid) -> Study {
  placements = island.placements(solver.rules)
  var method = method_for(edit solver, island, placements)
  value = match edit method {
    :by_lengths(strip, set) => solver.strip_value(strip, set)
    :by_search(explorer) => explorer.value(edit solver.games)
    :in_halves(found) => solver.games.nimber(found.whole)
    :by_shapes(set) => solver.island_value(island, set)
  }

  Study { is_short: is_short(island, placements, solver.rules), island, placements, value, method }
}

// Each move of a game can double a denominator.
fn is_short(island: Grid, placements: [Placement], rules: Rules) -> Bool {
  squares = island.count()
  placements.all(move => squares <= dyadic.fraction_bits * move.tile_in(rules).squares.size)
}

fn method_for(edit solver: Solver, island: Grid, placements: [Placement]) -> Method {
  // A straight strip only breaks into shorter strips, so it has few shapes but many positions.
  if Strip.of(island) is some(strip) {
    return :by_lengths(strip, tile_set_for(edit solver, placements))
  }

  if few_moves < placements.size <= any_explorer.max_moves {
    // A tile that fits nowhere mustn't hide that the game here is impartial or symmetric. Leaving
    // it out changes no move's number.
    fitting = grid.tiles_laid(placements, solver.rules)
    if not fitting.is_impartial() { return :by_search(AnyExplorer.new(island, fitting)) }

    // Here no position is better than another, so a search for a winner could skip hardly any.
    if nimbers_of(island, fitting) is some(found) { return :in_halves(found) }
  }

  :by_shapes(tile_set_for(edit solver, placements))
}

// Small islands all share one set of tables. A larger one uses those for just the tiles that fit.
fn tile_set_for(edit solver: Solver, placements: [Placement]) -> TileSet {
  if placements.size <= few_moves { return all_tiles }
  solver.tile_set(grid.tiles_laid(placements, solver.rules))
}

// The rules have to be impartial, and give each player at most 64 moves. Returns none if the island
// is too wide to solve in halves.
fn nimbers_of(island: Grid, rules: Rules) -> Nimbers? {
  placements = island.placements(rules)
  lefts = placements[..placements.size / 2]
  found = try nimbers.solve(Conflicts.of<1>(island, rules, lefts), nimbers.usual_limit)

  // Right has the same moves, but may list its tiles in another order.
  options = placements.map(placement => {
    tile = rules.left.find(placement.tile_in(rules)) else panic("Left has the same tiles")
    twin = Placement { ..placement, player: :left, tile }
    found.options[lefts.find(twin) else panic("Left has the same moves")]
  })

  Nimbers { ..found, options }
}

// Returns the value of what's left after one of the placements.
pub fn Study.option(edit self, edit solver: Solver, move: Int) -> Value {
  match edit @method {
    :by_lengths(_, set) | :by_shapes(set) => {
      placement = @placements[move]
      solver.board_value(@island.after(placement.tile_in(solver.rules), placement.corner), set)
    }
    :by_search(explorer) => explorer.option(edit solver.games, move)
    :in_halves(found) => solver.games.nimber(found.options[move])
  }
}

// With more moves than this, an island's options take longer to solve than the others take to add.
pub const many_moves = 22

pub fn Study.is_large(self) -> Bool { @placements.size > many_moves }

// Returns none unless the island was solved by search. Its explorer can judge a move far more
// quickly than `option` can find what the move leaves.
pub fn Study.explorer(self) -> edit AnyExplorer? {
  if edit @method is :by_search(explorer) { explorer } else { none }
}

// Leaves out those in the Solver's tables, which other islands share.
pub fn Study.positions_solved(self) -> Int {
  match @method {
    :by_lengths(_, _) | :by_shapes(_) => 0
    :by_search(explorer) => explorer.positions_solved()
    :in_halves(found) => found.table_size
  }
}
