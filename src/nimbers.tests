import ./bridge { grid_of, rules_of }
import ./moves
import ./plain_boards { Setup, random_setup }
import ./solver { Solver }
import ./tiles { Rules }

fn expect_nimbers_by_shapes(board: Str, tiles: [Text]) {
  setup = Setup { board, left: tiles, right: tiles }
  var solver = Solver.new(rules_of(setup))
  for island in grid_of(setup).islands(solver.rules) {
    placements = island.grid.placements(solver.rules).filter(move => move.player == :left)
    if not 4 <= placements.size <= 64 { continue }
    graph = Conflicts.of<1>(island.grid, solver.rules, placements)
    found = solve(graph, usual_limit) else panic("the island is small")

    // An island is refused just when its table doesn't fit.
    expect solve(graph, found.table_size) is not none and solve(graph, found.table_size - 1) is none

    expect solver.games.nimber(found.whole) == solver.island_value(island.grid)
    for move, placement in placements {
      after = island.grid.after(placement.tile_in(solver.rules), placement.corner)
      expect solver.games.nimber(found.options[move]) == solver.board_value(after)
    }
  }
}

test "the halves give an island and its options the same nimbers as shapes do" (seed: u64) {
  setup = random_setup(seed, 6, 5, 16)
  expect_nimbers_by_shapes(setup.board, setup.left + setup.right)
  expect_nimbers_by_shapes(setup.board, ["xx", "x/x"])
}

test "the halves agree with shapes on an island with many overlaps and a small table" {
  expect_nimbers_by_shapes("##..##/###.../##..../##..../###...", [
    ".x/xx", "xx/x.", "xx/.x", "x./xx",
  ])
}

test "solving in halves gives up on a table that's too large" {
  setup = Setup { board: "..../..../....", left: ["xx", "x/x"], right: [] }
  graph =
    Conflicts.of<1>(grid_of(setup), rules_of(setup), grid_of(setup).placements(rules_of(setup)))
  expect solve(graph, 10) is none and solve(graph, usual_limit) is not none
}

test "solving in halves gives up on a nimber that's too large for the table" {
  empty = grid_of(Setup { board: "", left: [], right: [] })
  half = Half.new(Conflicts.of<1>(empty, Rules.new([], []), []), moves.no_moves<1>())
  var scratch = Scratch {
    seen: List.filled(lanes, u32.max_value() >> 1),
    band: [[0; lanes]],
    struck: [],
    misses: [],
  }

  expect scratch.sweep(half) and scratch.band[0][0] == 31
  scratch.seen[lanes - 1] = u32.max_value()
  expect not scratch.sweep(half)
}
