// An island as a graph, in which two moves are joined if they overlap.
//
// A position is then the set of moves that are still legal, whatever the island's frame is. Playing
// a move takes one mask, and a flood through the graph finds the islands that are left.
import ./grid { Grid, Placement }
import ./moves { Moves, no_moves, only }
import ./tiles { Player, Rules }

pub type Conflicts<n> {
  pub readonly all: Moves<n>,
  owned: [Moves<n>; 2],      // by player
  overlaps: List<Moves<n>>,  // by move: those that it makes illegal, including itself
  nearby: List<Moves<n>>,    // by move: those that overlap one of those
}

// A move's number is its place in the list.
pub fn Conflicts.of<n>(island: Grid, rules: Rules, placements: [Placement]) -> Conflicts<n> {
  require placements.size <= 64 * n

  var covering = List.filled(island.width * island.height, no_moves<n>())
  var owned = [no_moves<n>(); 2]
  for move, placement in placements {
    owned[Int(placement.player)] = owned[Int(placement.player)].plus(only<n>(move))
    placement.each_square(rules, square => {
      edit users = covering[island.index_of(square)]
      users = users.plus(only<n>(move))
    })
  }

  overlaps = placements.map(placement => {
    var found = no_moves<n>()
    placement.each_square(rules, square => {
      found = found.plus(covering[island.index_of(square)])
    })

    found
  })

  nearby = overlaps.map(near => {
    var found = no_moves<n>()
    near.each(move => { found = found.plus(overlaps[move]) })
    found
  })

  Conflicts { all: owned[0].plus(owned[1]), owned, overlaps, nearby }
}

pub inline fn Conflicts.moves_of<n>(self, player: Player) -> Moves<n> { @owned[Int(player)] }

pub inline fn Conflicts.overlapping<n>(self, move: Int) -> Moves<n> { @overlaps[move] }

// What's left of a position, as it's being split. Each of its islands has one of the seeds.
pub data Remains<n> { moves: Moves<n>, seeds: Moves<n> }

pub inline fn Remains.of<n>(position: Moves<n>) -> Remains<n> {
  Remains { moves: position, seeds: position }
}

// The position has to be one island, so that whatever is left was joined to the move's neighbors.
pub inline fn Conflicts.after<n>(self, island: Moves<n>, move: Int) -> Remains<n> {
  moves = island.without(@overlaps[move])
  Remains { moves, seeds: moves.within(@nearby[move]) }
}

// Returns what's left of an island if a move is taken away without being played.
pub inline fn Conflicts.struck<n>(self, island: Moves<n>, move: Int) -> Remains<n> {
  moves = island.without(only<n>(move))
  Remains { moves, seeds: moves.within(@overlaps[move]) }
}

// Returns the remains with only the moves that are kept.
pub inline fn Conflicts.keeping<n>(self, remains: Remains<n>, kept: Moves<n>) -> Remains<n> {
  var seeds = remains.seeds
  remains.moves.without(kept).each(move => { seeds = seeds.plus(@overlaps[move]) })
  Remains { moves: kept, seeds: seeds.within(kept) }
}

// Takes one island out of the remains, which mustn't be empty. Once the flood has reached every
// seed there's just one island, so most floods stop within a few moves of where they began.
pub inline fn Conflicts.take_island<n>(self, edit remains: Remains<n>) -> Moves<n> {
  var edge = remains.seeds.without(remains.seeds.rest()), dry = remains.moves.without(edge)
  loop {
    wetted = @overlaps[edge.first()].within(dry)
    dry = dry.without(wetted)
    edge = edge.rest().plus(wetted)
    if not dry.meets(remains.seeds) {
      dry = no_moves<n>()
      break
    }

    if edge.is_empty() { break }
  }

  island = remains.moves.without(dry)
  remains = Remains { moves: dry, seeds: remains.seeds.within(dry) }
  island
}

// Returns the moves of the position that are joined to any of the seeds.
pub inline fn Conflicts.flooded<n>(self, position: Moves<n>, seeds: Moves<n>) -> Moves<n> {
  var edge = position.within(seeds), dry = position.without(seeds)
  while not edge.is_empty() {
    wetted = @overlaps[edge.first()].within(dry)
    dry = dry.without(wetted)
    edge = edge.rest().plus(wetted)
  }

  position.without(dry)
}

// A rough measure of how good a move is, from how many of each player's moves it takes away.
pub inline fn Conflicts.gain<n>(self, position: Moves<n>, player: Player, move: Int) -> Int {
  lost = @overlaps[move].within(position)
  3 * lost.count() - 5 * lost.within(@moves_of(player)).count()
}

// Returns the part of an island that has `move`, if its only link to the rest is that `move`
// overlaps `hook`, and it has at most `limit` moves.
pub inline fn Conflicts.hanging<n>(
  self,
  island: Moves<n>,
  move: Int,
  hook: Int,
  limit: Int,
) -> Moves<n>? {
  beyond = @overlaps[hook].within(island).without(only<n>(move))
  var part = @overlaps[move].within(island).without(only<n>(hook))
  var edge = part.without(only<n>(move))
  loop {
    if part.meets(beyond) | (part.count() > limit) { return none }
    if edge.is_empty() { return part }
    wetted = @overlaps[edge.first()].within(island).without(part)
    (edge, part) = (edge.rest().plus(wetted), part.plus(wetted))
  }
}
