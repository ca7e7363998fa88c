import ./bridge { grid_of, rules_of }
import ./plain_boards { random_setup }

test "a cut gives up only its player's moves, and leaves small pieces that don't touch" (
  seed: u64,
) {
  setup = random_setup(seed, 7, 6, 26)
  (board, rules) = (grid_of(setup), rules_of(setup))
  placements = board.placements(rules)
  if placements.size > 128 { return }
  graph = Conflicts.of<2>(board, rules, placements)
  for player in Player.all {
    cuts = Cuts.of(graph, player, 14, 20)
    for at, given_up in cuts.given_up {
      expect given_up.without(graph.moves_of(player)).is_empty()
      var covered = given_up
      for piece in cuts.pieces[at] {
        expect piece.count() <= 14 and not piece.meets(covered)
        expect graph.flooded(graph.all.without(given_up), piece) == piece
        covered = covered.plus(piece)
      }

      expect covered == graph.all
    }
  }
}
