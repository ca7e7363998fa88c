// Ways to break a large island into small pieces, by a player giving up a few of their own moves.
//
// Giving up moves never helps a player, so the island is at least as good for them as the sum of
// the pieces. The pieces have few positions, and their values often show at once that the player
// wins.
import ./conflicts { Conflicts }
import ./memo
import ./moves { Moves, no_moves, only }
import ./tiles { Player }

pub const max_pieces = 6
const max_cuts = 16

// The cuts for one player. The pieces of each are padded with empty ones.
pub type Cuts<n> { given_up: List<Moves<n>>, pieces: List<[Moves<n>; max_pieces]> }

// Keeps the cuts that give up the fewest moves, of those that it finds in this many tries.
pub simd fn Cuts.of<n>(
  graph: Conflicts<n>,
  player: Player,
  piece_size: Int,
  tries: Int,
) -> Cuts<n> {
  var found = List<(Moves<n>, [Moves<n>; max_pieces])>(), order = List<Int>()
  graph.moves_of(player).each(move => order.push(move))

  // The opponent keeps every move, so those that overlap each other have to stay together.
  var cores = List<Moves<n>>(), remains = conflicts.Remains.of(graph.moves_of(player.opponent()))
  while not remains.moves.is_empty() { cores.push(graph.take_island(edit remains)) }

  var pieces = List<Moves<n>>(), dice: u64 = 0
  for _ in 0..if cores.all(core => core.count() <= piece_size) { tries } else { 0 } {
    pieces.clear()
    pieces.extend(cores)
    var given_up = no_moves<n>()
    for at in 0..order.size {
      dice = memo.hash(dice +% 1)
      order.swap(at, at + Int(dice.mul_high(u64(order.size - at))))
      if not join(edit pieces, graph, order[at], piece_size) {
        given_up = given_up.plus(only<n>(order[at]))
      }
    }

    if pieces.size > max_pieces or found.any(cut => cut.0 == given_up) { continue }
    var padded = [no_moves<n>(); max_pieces]
    for at, piece in pieces { padded[at] = piece }
    found.push((given_up, padded))
  }

  found.sort_by(cut => cut.0.count())
  found.truncate(max_cuts)
  Cuts { given_up: found.map(cut => cut.0), pieces: found.map(cut => cut.1) }
}

// Makes one piece of the move and all the pieces that it overlaps, unless that would be too large.
inline fn join<n>(
  edit pieces: List<Moves<n>>,
  graph: Conflicts<n>,
  move: Int,
  piece_size: Int,
) -> Bool {
  overlapping = graph.overlapping(move)
  var joined = only<n>(move)
  for piece in pieces {
    joined = joined.plus(if piece.meets(overlapping) { piece } else { no_moves<n>() })
  }

  if joined.count() > piece_size { return false }

  var kept = 0
  for at in 0..pieces.size {
    pieces[kept] = pieces[at]
    kept += Int(not pieces[at].meets(joined))
  }

  pieces.truncate(kept)
  pieces.push(joined)
  true
}

// Returns the pieces of the cut that costs the player the fewest of a position's moves.
pub inline fn Cuts.best_for<n>(self, position: Moves<n>) -> [Moves<n>; max_pieces]? {
  if @given_up.is_empty() { return none }
  var best = Int.max_value()
  for at, given_up in @given_up {
    best = min(best, given_up.within(position).count() * max_cuts + at)
  }

  @pieces[best % max_cuts]
}
