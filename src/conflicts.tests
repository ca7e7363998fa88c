import ./bridge { cells_at, grid_of, rules_of }
import ./plain_boards { crowded_setup, random_setup }

test "the islands that a move leaves in the graph are those that it leaves on the board" (
  seed: u64,
) {
  setup = if seed % 4 == 0 { crowded_setup(seed, 19, 6) } else { random_setup(seed, 8, 7, 34) }
  rules = rules_of(setup)
  for whole in grid_of(setup).islands(rules) {
    placements = whole.grid.placements(rules)
    if placements.size > 128 { continue }
    graph = Conflicts.of<2>(whole.grid, rules, placements)
    covered = placements.map(move => cells_at(move.corner, move.tile_in(rules).squares))
    for move, placement in placements {
      var remains = graph.after(graph.all, move), found = List<List<(Int, Int)>>()
      while not remains.moves.is_empty() {
        cells = graph.take_island(edit remains).listed().map(other => copy covered[other]).flatten()
        found.push(Set.of(cells).keys().sorted())
      }

      left = whole.grid.after(placement.tile_in(rules), placement.corner).islands(rules)
      expect found.sorted() == left.map(island => cells_at(island.corner, island.grid.squares()))
    }
  }
}
