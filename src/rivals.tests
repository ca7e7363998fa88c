import random
import ./bridge { grid_of, rules_of }
import ./plain_boards { crowded_setup, random_setup }

// The rule at the top of the module, for one position.
fn outdoes(graph: Conflicts<2>, position: Moves<2>, player: Player, rival: Int, move: Int) -> Bool {
  own = graph.moves_of(player)
  (lost, instead) =
    (graph.overlapping(rival).within(position), graph.overlapping(move).within(position))
  lost.within(own).without(instead).is_empty() and instead.without(own).without(lost).is_empty()
}

test "a move is only passed over for one that's tried, and plainly as good" (seed: u64) {
  setup = if seed % 4 == 0 { crowded_setup(seed, 19, 6) } else { random_setup(seed, 7, 6, 26) }
  (board, rules) = (grid_of(setup), rules_of(setup))
  placements = board.placements(rules)
  if not 0 < placements.size <= 128 { return }
  graph = Conflicts.of<2>(board, rules, placements)
  rivals = Rivals.of(graph)
  var rng = random.new(seed)
  for _ in 0..20 {
    var position = graph.all
    for _ in 0..rng.below(5) {
      position = position.without(graph.overlapping(rng.below(placements.size)))
    }

    for player in Player.all {
      tried = rivals.worth_trying(position, player).within(graph.moves_of(player))
      expect tried.without(position).is_empty()
      for move in position.within(graph.moves_of(player)).without(tried).listed() {
        expect tried.listed().any(rival => outdoes(graph, position, player, rival, move))
      }
    }
  }
}
