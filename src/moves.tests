fn listed(moves: Moves<2>) -> List<Int> {
  var list = List<Int>()
  moves.each(move => list.push(move))
  list
}

type Number = Int where 0 <= it < 128

fn set_of(numbers: [Number]) -> Moves<2> {
  var moves = no_moves<2>()
  for number in numbers { moves = moves.plus(only<2>(number)) }
  moves
}

test "a set of moves agrees with the built-in Set, in both words" (
  a: List<Number>,
  b: List<Number>,
) {
  all = Set.of(a.map(number => Int(number))).keys().sorted()
  expect listed(set_of(a)) == all and set_of(a).count() == all.size
  expect listed(set_of(a).within(set_of(b))) == all.filter(move => b.any(other => other == move))
  expect listed(set_of(a).without(set_of(b))) == all.filter(move => b.all(other => other != move))
}
