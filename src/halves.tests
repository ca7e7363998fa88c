import ./bridge { grid_of, rules_of }
import ./plain_boards { random_setup }

fn steps_of(half: Half, state: u16) -> List<u32> {
  blows = half.after_blows.map(after => {
    packed(
      if after[state].state == state { Step { state: unmoved, nimber: 0 } } else { after[state] },
      none,
    )
  })

  blows
    + half.quiet_steps(state).map(step => packed(step, none))
    + half.striking_steps(state).map(((blow, step)) => packed(step, blow))
}

// No real board is known to make two hashes collide, so these are planted.
test "states whose hashes collide are still told apart" (seed: u64) {
  setup = random_setup(seed, 5, 4, 14)
  (board, rules) =
    (grid_of(setup), rules_of(plain_boards.Setup { ..setup, left: ["xx", "x/x"], right: [] }))
  graph = Conflicts.of<1>(board, rules, board.placements(rules))
  var half = Half.new(graph, larger_half(graph)), strays = Strays.new()
  _ = half.state_of(graph, edit strays, half.all)
  count = min(half.size(), 30)
  for state in 1..count {
    for other in 1..count {
      expect half.has_steps(u16(other), steps_of(half, u16(state))) == (other == state)
    }
  }

  if count < 3 { return }
  words = steps_of(half, 2)
  var key: u64 = 0
  for word in words { key = memo.hash(key ^ word) +% 1 }
  expect half.by_hash.get(key | 1) == 2
  half.by_hash.put(key | 1, 1)
  half.pending = words
  number = half.number(0) else panic("there's room")
  expect number != 1 and steps_of(half, number) == words and half.number(0) == number
}

test "a half gives up once its states can't be numbered" {
  setup = plain_boards.domineering("../..")
  (board, rules) = (grid_of(setup), rules_of(setup))
  var half = Half.new(Conflicts.of<1>(board, rules, board.placements(rules)), only<1>(0))
  half.states.grow_to(Int(unmoved), half.states[0])
  half.pending = [1]
  expect half.number(0) == unmoved - 1
  half.pending = [2]
  expect half.number(0) is none
}
