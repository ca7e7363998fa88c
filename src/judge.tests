// analysis.tests compares the winner and the winning moves with those of the plain models.
import ./bridge { grid_of, rules_of, sum_of }
import ./forms
import ./plain_boards { domineering }

test "a move is judged rightly when the other islands take too much effort to add up" {
  set_time_limit(120s)
  setup = domineering("..../..../..../....//..#...#..../..#...#....//../..")
  var solver = Solver.new(rules_of(setup))
  var studies =
    grid_of(setup).islands(solver.rules).map(island => Study.of(edit solver, island.grid))
  var judge = Judge.new(edit solver.games, studies.map(study => study.value), 1_000_000)
  expected = judge.winning_moves(edit solver, edit studies[0])

  var rest = Rest { ..judge.rest_beside(studies[0]), sum: :too_slow }
  for move in 0..studies[0].placements.size {
    expect judge.by_search(edit solver.games, edit studies[0], move, edit rest) is none
    expect judge.by_value(edit solver, edit studies[0], move, rest) == expected.has(move)
  }
}

test "the rest of a board has no value if its sum is left in several terms" {
  setup = domineering("././/..#...#..../..#...#....")
  var solver = Solver.new(rules_of(setup))
  values = grid_of(setup).islands(solver.rules).map(island => solver.island_value(island.grid))
  var rest = Rest { island: values[0], least: forms.zero, most: forms.zero, sum: :not_yet_added }
  var hurried = copy rest
  expect hurried.value(edit solver.games, values, effort: 0) is none and hurried.sum == :too_slow
  expect rest.value(edit solver.games, values, 1_000_000) == sum_of(edit solver.games, values[1..])
}
