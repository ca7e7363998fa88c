// The laws of games, each proved by induction on their trees.
part of theory

pub proof fn bounds_decide(a: Game, b: Game) {
  decreases a.size() + b.size()
  claim if a.ceiling <= b.floor { at_most(a, b) }
  claim if at_most(a, b) { a.floor <= b.floor and a.ceiling <= b.ceiling }

  prove every option in a.left {
    (if b.ceiling <= option.floor { at_most(b, option) })
      and (if at_most(b, option) { b.floor <= option.floor })
  } by {
    bounds_decide(b, option)
  }

  prove every option in b.right {
    (if option.ceiling <= a.floor { at_most(option, a) })
      and (if at_most(option, a) { option.ceiling <= a.ceiling })
  } by {
    bounds_decide(option, a)
  }
}

pub proof fn reflexive(game: Game) {
  decreases game.size()
  claim at_most(game, game)
  claim every option in game.left { not at_most(game, option) }
  claim every option in game.right { not at_most(option, game) }

  prove every option in game.left { not at_most(game, option) } by { reflexive(option) }

  prove every option in game.right { not at_most(option, game) } by { reflexive(option) }
}

pub proof fn transitive(a: Game, b: Game, c: Game) {
  decreases a.size() + b.size() + c.size()
  claim if at_most(a, b) and at_most(b, c) { at_most(a, c) }

  if at_most(a, b) and at_most(b, c) {
    bounds_decide(a, b)
    bounds_decide(b, c)
    prove every option in a.left { not at_most(c, option) } by { transitive(b, c, option) }

    prove every option in c.right { not at_most(option, a) } by { transitive(option, a, b) }
  }
}

// Equal games can stand for each other in a comparison.
pub proof fn substitute(a: Game, b: Game, same_a: Game, same_b: Game) {
  claim if equal(a, same_a) and equal(b, same_b) {
    at_most(a, b) == at_most(same_a, same_b) and at_most(b, a) == at_most(same_b, same_a)
  }

  transitive(same_a, a, b)
  transitive(a, same_a, same_b)
  transitive(same_b, b, a)
  transitive(b, same_b, same_a)
}

pub proof fn chain(a: Game, b: Game, c: Game) {
  claim if equal(a, b) and equal(b, c) { equal(a, c) }

  transitive(a, b, c)

  // Equality is the order in both directions.
  transitive(c, b, a)
}

pub proof fn shifts_add(game: Game, first: Int, second: Int) {
  decreases game.size()
  claim shifted(shifted(game, first), second) == shifted(game, first + second)

  prove every option in game.left {
    shifted(shifted(option, first), second) == shifted(option, first + second)
  } by {
    shifts_add(option, first, second)
  }

  prove every option in game.right {
    shifted(shifted(option, first), second) == shifted(option, first + second)
  } by {
    shifts_add(option, first, second)
  }

  unfold shifted(game, first + second)
}

pub proof fn no_shift(game: Game) {
  decreases game.size()
  claim shifted(game, 0) == game

  prove every option in game.left { shifted(option, 0) == option } by { no_shift(option) }
  prove every option in game.right { shifted(option, 0) == option } by { no_shift(option) }
}

pub proof fn shift_keeps_order(a: Game, b: Game, shift: Int) {
  decreases a.size() + b.size()
  claim at_most(shifted(a, shift), shifted(b, shift)) == at_most(a, b)

  prove every option in a.left {
    at_most(shifted(b, shift), shifted(option, shift)) == at_most(b, option)
  } by {
    shift_keeps_order(b, option, shift)
  }

  prove every option in b.right {
    at_most(shifted(option, shift), shifted(a, shift)) == at_most(option, a)
  } by {
    shift_keeps_order(option, a, shift)
  }
}

pub proof fn negation_reverses_order(a: Game, b: Game) {
  decreases a.size() + b.size()
  claim at_most(negative(b), negative(a)) == at_most(a, b)

  prove every option in a.left { at_most(negative(option), negative(b)) == at_most(b, option) } by {
    negation_reverses_order(b, option)
  }

  prove every option in b.right {
    at_most(negative(a), negative(option)) == at_most(option, a)
  } by {
    negation_reverses_order(option, a)
  }
}

pub proof fn negation_undoes_itself(game: Game, shift: Int) {
  decreases game.size()
  claim negative(shifted(game, shift)) == shifted(negative(game), -shift)
  claim negative(negative(game)) == game

  prove every option in game.left {
    negative(shifted(option, shift)) == shifted(negative(option), -shift)
      and negative(negative(option)) == option
  } by {
    negation_undoes_itself(option, shift)
  }

  prove every option in game.right {
    negative(shifted(option, shift)) == shifted(negative(option), -shift)
      and negative(negative(option)) == option
  } by {
    negation_undoes_itself(option, shift)
  }

  unfold negative(game)
  unfold negative(shifted(game, shift))
}

// A number tells where a game's bounds are.
pub proof fn against_number(game: Game, half_units: Int) {
  claim at_most(number(half_units), game) == (half_units <= game.floor)
  claim at_most(game, number(half_units)) == (game.ceiling <= half_units)
}

// A game depends only on what its options reach.
pub proof fn same_reach(game: Game, left: [Game], right: [Game]) {
  require not game.is_number()
  require every goal: Game {
    reaches(left, :left, goal) == reaches(game.left, :left, goal)
  }

  require every goal: Game {
    reaches(right, :right, goal) == reaches(game.right, :right, goal)
  }

  claim is_choice(left, right) and equal(choice(left, right), game)
  claim ceiling_of(left) == game.ceiling and floor_of(right) == game.floor

  reaches_number(left, game.ceiling - 1)
  reaches_number(left, game.ceiling)
  reaches_number(game.left, game.ceiling - 1)
  reaches_number(game.left, game.ceiling)
  reaches_number(right, game.floor + 1)
  reaches_number(right, game.floor)
  reaches_number(game.right, game.floor + 1)
  reaches_number(game.right, game.floor)
  prove is_choice(left, right)
    and ceiling_of(left) == game.ceiling
    and floor_of(right) == game.floor
  other = choice(left, right)
  reflexive(game)
  reflexive(other)
}

pub proof fn reaches_number(options: [Game], half_units: Int) {
  claim reaches(options, :left, number(half_units))
    == any option in options { half_units <= option.floor }
  claim reaches(options, :right, number(half_units))
    == any option in options { option.ceiling <= half_units }

  prove every option in options {
    at_most(number(half_units), option) == (half_units <= option.floor)
      and at_most(option, number(half_units)) == (option.ceiling <= half_units)
  } by {
    against_number(option, half_units)
  }
}

// Conway's order again, in terms of reach.
pub proof fn out_of_reach(a: Game, b: Game) {
  claim a.is_number() and b.is_number()
    or at_most(a, b) == (not reaches(a.left, :left, b) and not reaches(b.right, :right, a))
}

pub proof fn shift_equals(a: Game, b: Game, shift: Int) {
  claim equal(shifted(a, shift), shifted(b, shift)) == equal(a, b)

  shift_keeps_order(a, b, shift)
}

pub proof fn shift_up(game: Game, low: Int, high: Int) {
  claim if low <= high { at_most(shifted(game, low), shifted(game, high)) }

  sum_with_number(game, low)
  sum_with_number(game, high)
  sum_keeps_order(number(low), number(high), game)
}

// Each game in one list equals the one in the same place in the other.
pub spec fn are_equal(first: [Game], second: [Game]) -> Bool {
  first.size == second.size and every i, game in first { equal(game, second[i]) }
}

pub proof fn equal_options(game: Game, left: [Game], right: [Game]) {
  require not game.is_number(), are_equal(left, game.left), are_equal(right, game.right)
  claim is_choice(left, right) and equal(choice(left, right), game)
  claim ceiling_of(left) == game.ceiling and floor_of(right) == game.floor

  prove every goal: Game {
    reaches(left, :left, goal) == reaches(game.left, :left, goal)
      and reaches(right, :right, goal) == reaches(game.right, :right, goal)
  } by {
    prove every i, option in left { at_most(goal, option) == at_most(goal, game.left[i]) } by {
      substitute(goal, option, goal, game.left[i])
    }
  }

  same_reach(game, left, right)
}

pub proof fn earlier_nimbers(count: Int, more: Int) {
  require 0 <= count <= more
  decreases more
  claim nimbers(more)[..count] == nimbers(count)

  if count < more { earlier_nimbers(count, more - 1) }
}

pub proof fn as_good_as_equal(a: Game, b: Game, player: Player) {
  claim every goal: Game {
    if equal(a, b) { is_as_good(a, player, goal) == is_as_good(b, player, goal) }
  } by {
    substitute(a, goal, b, goal)
  }
}
