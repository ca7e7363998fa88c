// An island as a graph, in which two moves are joined if they overlap.
//
// A position is then the set of moves that are still legal, whatever the island's frame is. Playing
// a move takes one mask, and a flood through the graph finds the islands that are left.
import ./grid { Grid, Placement }
import ./moves { Moves, no_moves, only }
import ./tiles { Player, Rules }

pub type Conflicts<n> {
  pub readonly all: Moves<n>,
  owned: [Moves<n>; 2],      // by player
  overlaps: List<Moves<n>>,  // by move: those that it makes illegal, including itself
  nearby: List<Moves<n>>,    // by move: those that overlap one of those
}

// Says whether playing one move makes the other illegal.
pub spec fn Conflicts.spoils<n>(self, move: Int, other: Int) -> Bool {
  0 <= move < @overlaps.size and @overlaps[move].has(other)
}

// No move in the part overlaps a move of the position that's outside it.
pub spec fn Conflicts.is_sealed<n>(self, part: Moves<n>, position: Moves<n>) -> Bool {
  every move in 0..64 * n {
    every other in 0..64 * n {
      if part.has(move) and @spoils(move, other) and position.has(other) { part.has(other) }
    }
  }
}

// A move's number is its place in the list.
pub fn Conflicts.of<n>(island: Grid, rules: Rules, placements: [Placement]) -> Conflicts<n> {
  require placements.size <= 64 * n
  claim every move in 0..64 * n { result.all.has(move) == (move < placements.size) }
  claim every move, placement in placements {
    every player: Player {
      result.moves_of(player).has(move) == (placement.player == player)
    }
  }

  var owned = [no_moves<n>(); 2]
  for move, placement in placements {
    invariant every other in 0..64 * n {
      every side in 0..2 {
        owned[side].has(other) == (other < move and Int(placements[other].player) == side)
      }
    }

    owned[Int(placement.player)] = owned[Int(placement.player)].plus(only<n>(move))
  }

  covered = placements.map(placement => {
    placement.tile_in(rules).squares.map(square => island.index_of(placement.corner.plus(square)))
  })

  overlaps = overlaps_of<n>(covered, island.width * island.height)
  nearby = overlaps.map(near => {
    var found = no_moves<n>()
    near.each(move => { found = found.plus(overlaps[move]) })
    found
  })

  Conflicts { all: owned[0].plus(owned[1]), owned, overlaps, nearby }
}

// `covered` has the squares of each move, as numbers below `area`.
fn overlaps_of<n>(covered: [List<Int>], area: Size) -> List<Moves<n>> {
  require covered.size <= 64 * n

  // Two moves overlap just when they have a square in common.
  claim result.size == covered.size
  claim every move, squares in covered {
    every other in 0..64 * n {
      result[move].has(other)
        == (other < covered.size and any square in squares { covered[other].has(square) })
    }
  }

  var covering = List.filled(area, no_moves<n>())
  for move, squares in covered {
    for done, square in squares {
      invariant every index, users in covering {
        every other in 0..64 * n {
          users.has(other)
            == ((other < move and covered[other].has(index))
              or (other == move and squares[..done].has(index)))
        }
      }

      covering[square] = covering[square].plus(only<n>(move))
    }
  }

  var overlaps = List<Moves<n>>()
  for move, squares in covered {
    invariant overlaps.size == move

    var found = no_moves<n>()
    for done, square in squares {
      invariant every other in 0..64 * n {
        found.has(other)
          == (other < covered.size and any k in 0..done { covered[other].has(squares[k]) })
      }

      found = found.plus(covering[square])
    }

    overlaps.push(found)
  }

  overlaps
}

pub inline fn Conflicts.moves_of<n>(self, player: Player) -> Moves<n> { @owned[Int(player)] }

pub inline fn Conflicts.overlapping<n>(self, move: Int) -> Moves<n> { @overlaps[move] }

// What's left of a position, as it's being split. Each of its islands has one of the seeds.
pub data Remains<n> { moves: Moves<n>, seeds: Moves<n> }

pub inline fn Remains.of<n>(position: Moves<n>) -> Remains<n> {
  Remains { moves: position, seeds: position }
}

// The position has to be one island, so that whatever is left was joined to the move's neighbors.
pub inline fn Conflicts.after<n>(self, island: Moves<n>, move: Int) -> Remains<n> {
  claim every other in 0..64 * n {
    result.moves.has(other) == (island.has(other) and not @spoils(move, other))
  }

  moves = island.without(@overlaps[move])
  Remains { moves, seeds: moves.within(@nearby[move]) }
}

// Returns what's left of an island if a move is taken away without being played.
pub inline fn Conflicts.struck<n>(self, island: Moves<n>, move: Int) -> Remains<n> {
  claim every other in 0..64 * n {
    result.moves.has(other) == (island.has(other) and other != move)
  }

  moves = island.without(only<n>(move))
  Remains { moves, seeds: moves.within(@overlaps[move]) }
}

// Returns the remains with only the moves that are kept.
pub inline fn Conflicts.keeping<n>(self, remains: Remains<n>, kept: Moves<n>) -> Remains<n> {
  claim result.moves == kept

  var seeds = remains.seeds
  remains.moves.without(kept).each(move => { seeds = seeds.plus(@overlaps[move]) })
  Remains { moves: kept, seeds: seeds.within(kept) }
}

// Takes one island out of the remains, which mustn't be empty. Once the flood has reached every
// seed there's just one island, so most floods stop within a few moves of where they began.
pub inline fn Conflicts.take_island<n>(self, edit remains: Remains<n>) -> Moves<n> {
  // Each move is either in the island or still remains, and none in the island overlaps the others.
  claim every move in 0..64 * n {
    (old remains).moves.has(move) == (result.has(move) or remains.moves.has(move))
      and not (result.has(move) and remains.moves.has(move))
  }

  claim @is_sealed(result, (old remains).moves)
  claim every seed in 0..64 * n {
    if seed == (old remains).seeds.first() and (old remains).moves.has(seed) { result.has(seed) }
  }

  var edge = remains.seeds.without(remains.seeds.rest()), dry = remains.moves.without(edge)
  loop {
    invariant @is_flooding(remains.moves, edge, dry)
    invariant not dry.has(remains.seeds.first())

    wetted = @overlaps[edge.first()].within(dry)
    dry = dry.without(wetted)
    edge = edge.rest().plus(wetted)
    if not dry.meets(remains.seeds) {
      dry = no_moves<n>()
      break
    }

    if edge.is_empty() { break }
  }

  island = remains.moves.without(dry)
  remains = Remains { moves: dry, seeds: remains.seeds.within(dry) }
  island
}

// Returns the moves of the position that are joined to any of the seeds.
pub inline fn Conflicts.flooded<n>(self, position: Moves<n>, seeds: Moves<n>) -> Moves<n> {
  claim every move in 0..64 * n {
    if seeds.has(move) or result.has(move) { result.has(move) == position.has(move) }
  }

  claim @is_sealed(result, position)

  // It floods no further than it has to.
  claim every part: Moves<n> {
    if @is_sealed(part, position) and is_within(position.within(seeds), part) {
      is_within(result, part)
    }
  }

  var edge = position.within(seeds), dry = position.without(seeds)
  while not edge.is_empty() {
    invariant @is_flooding(position, edge, dry)
    invariant every move in 0..64 * n {
      if edge.has(move) { position.has(move) and not dry.has(move) }
    }

    invariant every part: Moves<n> {
      if @is_sealed(part, position) and is_within(position.within(seeds), part) {
        is_within(position.without(dry), part)
      }
    }

    invariant every move in 0..64 * n { not (dry.has(move) and seeds.has(move)) }

    wetted = @overlaps[edge.first()].within(dry)
    dry = dry.without(wetted)
    edge = edge.rest().plus(wetted)
  }

  position.without(dry)
}

pub spec fn is_within<n>(part: Moves<n>, whole: Moves<n>) -> Bool {
  every move in 0..64 * n {
    if part.has(move) { whole.has(move) }
  }
}

// Only the moves on the flood's edge can still overlap a dry one.
spec fn Conflicts.is_flooding<n>(self, position: Moves<n>, edge: Moves<n>, dry: Moves<n>) -> Bool {
  (every move in 0..64 * n {
    if dry.has(move) { position.has(move) }
  })
    and every move in 0..64 * n {
      every other in 0..64 * n {
        if position.has(move) and @spoils(move, other) and dry.has(other) {
          edge.has(move) or dry.has(move)
        }
      }
    }
}

// A rough measure of what some moves are worth to a player, in sixths of a spare move. Each of
// their own adds a third, and each of their opponent's takes away a half. Those weights were only
// found by timing. They set the order in which moves are tried, and change no answer.
pub inline fn Conflicts.rough_worth<n>(self, moves: Moves<n>, player: Player) -> Int {
  own = moves.within(@moves_of(player)).count()
  opposing = moves.count() - own
  2 * own - 3 * opposing
}

// A rough measure of how good a move is, from the moves that it takes away.
pub inline fn Conflicts.gain<n>(self, position: Moves<n>, player: Player, move: Int) -> Int {
  -@rough_worth(@overlaps[move].within(position), player)
}

// Returns the part of an island that has `move`, if its only link to the rest is that `move`
// overlaps `hook`, and it has at most `limit` moves.
pub inline fn Conflicts.hanging<n>(
  self,
  island: Moves<n>,
  move: Int,
  hook: Int,
  limit: Int,
) -> Moves<n>? {
  claim if result is some(part) {
    every inner in 0..64 * n {
      if part.has(inner) {
        island.has(inner)
          and (inner == move or not @spoils(hook, inner))
          and every other in 0..64 * n {
            if @spoils(inner, other) and island.has(other) {
              part.has(other) or (inner == move and other == hook)
            }
          }
      }
    }
  }

  beyond = @overlaps[hook].within(island).without(only<n>(move))
  var part = @overlaps[move].within(island).without(only<n>(hook))
  var edge = part.without(only<n>(move))
  loop {
    invariant every inner in 0..64 * n {
      if part.has(inner) {
        island.has(inner)
          and (edge.has(inner) or every other in 0..64 * n {
            if @spoils(inner, other) and island.has(other) {
              part.has(other) or (inner == move and other == hook)
            }
          })
      }
    }

    if part.meets(beyond) | (part.count() > limit) { return none }
    if edge.is_empty() { return part }
    wetted = @overlaps[edge.first()].within(island).without(part)
    (edge, part) = (edge.rest().plus(wetted), part.plus(wetted))
  }
}
