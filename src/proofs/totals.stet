// The laws of adding many games, and of taking one away.
part of theory

pub proof fn plus_zero(game: Game) {
  claim sum(game, number(0)) == game and sum(number(0), game) == game

  sum_with_number(game, 0)
  no_shift(game)
}

pub proof fn negative_of_sum(a: Game, b: Game) {
  decreases a.size() + b.size()
  claim negative(sum(a, b)) == sum(negative(a), negative(b))

  prove every option in a.left {
    negative(sum(option, b)) == sum(negative(option), negative(b))
  } by {
    negative_of_sum(option, b)
  }

  prove every option in a.right {
    negative(sum(option, b)) == sum(negative(option), negative(b))
  } by {
    negative_of_sum(option, b)
  }

  prove every option in b.left {
    negative(sum(a, option)) == sum(negative(a), negative(option))
  } by {
    negative_of_sum(a, option)
  }

  prove every option in b.right {
    negative(sum(a, option)) == sum(negative(a), negative(option))
  } by {
    negative_of_sum(a, option)
  }

  options_of_sum(a, b)
  options_of_sum(negative(a), negative(b))
  unfold negative(a)
  unfold negative(b)
  unfold negative(sum(a, b))
  prove negative(sum(a, b)).left == sum(negative(a), negative(b)).left
  prove negative(sum(a, b)).right == sum(negative(a), negative(b)).right
}

// Whoever moves second in a game and its negative can copy each move.
pub proof fn inverse(game: Game) {
  decreases game.size()
  claim equal(sum(game, negative(game)), number(0))

  both = sum(game, negative(game))
  options_of_sum(game, negative(game))
  prove every i, option in game.left {
    not at_most(number(0), sum(option, negative(game)))
      and not at_most(sum(game, negative(option)), number(0))
  } by {
    inverse(option)
    options_of_sum(option, negative(game))
    prove sum(option, negative(game)).right[option.right.size + i] == sum(option, negative(option))
  }

  prove every i, option in game.right {
    not at_most(sum(option, negative(game)), number(0))
      and not at_most(number(0), sum(game, negative(option)))
  } by {
    inverse(option)
    prove sum(option, negative(game)).left[option.left.size + i] == sum(option, negative(option))
  }

  unfold at_most(both, number(0))
}

pub proof fn pull_out(games: [Game], at: Int) {
  require 0 <= at < games.size
  decreases games.size
  claim equal(total(games), sum(total(games.without(at)), games[at]))

  (earlier, last) = (games[..games.size - 1], games[games.size - 1])
  if at == games.size - 1 {} else {
    rest = total(earlier.without(at))
    pull_out(earlier, at)
    sums_of_equals(total(earlier), last, sum(rest, games[at]), last)
    swap_last(rest, games[at], last)
    chain(total(games), sum(sum(rest, games[at]), last), sum(sum(rest, last), games[at]))
  }
}

pub proof fn swap_last(a: Game, b: Game, c: Game) {
  claim equal(sum(sum(a, b), c), sum(sum(a, c), b))

  associative(a, c, b)
  commutative(b, c)
  sums_of_equals(a, sum(b, c), a, sum(c, b))
}

pub proof fn equal_totals(first: [Game], second: [Game]) {
  require are_equal(first, second)
  decreases first.size
  claim equal(total(first), total(second))

  if first.size > 0 {
    last = first.size - 1
    equal_totals(first[..last], second[..last])
    sums_of_equals(total(first[..last]), first[last], total(second[..last]), second[last])
  }
}

pub proof fn negative_of_total(games: [Game]) {
  decreases games.size
  claim negative(total(games)) == total(games.map(game => negative(game)))

  if games.size > 0 {
    last = games.size - 1
    negative_of_total(games[..last])
    negative_of_sum(total(games[..last]), games[last])
  }
}

// Says whether Right can move in one of the first `count` games, and leave at most zero in all.
pub spec fn wins_in(games: [Game], count: Int, beside: Game) -> Bool {
  any at in 0..min(count, games.size) {
    any option in games[at].right {
      at_most(sum(total(games.with_item_at(at, option)), beside), number(0))
    }
  }
}

// Right's moves in a total are those in its games.
pub proof fn moves_in_total(games: [Game], beside: Game) {
  decreases games.size
  claim (any option in total(games).right { at_most(sum(option, beside), number(0)) })
    == wins_in(games, games.size, beside)
  claim total(games).is_number() == every game in games { game.is_number() }

  if games.size > 0 {
    (earlier, last) = (games[..games.size - 1], games[games.size - 1])
    moves_in_total(earlier, sum(last, beside))
    options_of_sum(total(earlier), last)
    prove every option in total(earlier).right {
      sum(sum(option, last), beside) == sum(option, sum(last, beside))
    } by {
      associative(option, last, beside)
    }

    prove every at in 0..earlier.size {
      every option in games[at].right {
        sum(total(games.with_item_at(at, option)), beside)
          == sum(total(earlier.with_item_at(at, option)), sum(last, beside))
      }
    } by {
      prove games.with_item_at(at, option)[..earlier.size] == earlier.with_item_at(at, option)
      associative(total(earlier.with_item_at(at, option)), last, beside)
    }

    prove every option in last.right {
      total(games.with_item_at(earlier.size, option)) == sum(total(earlier), option)
    } by {
      prove games.with_item_at(earlier.size, option)[..earlier.size] == earlier
    }
  }
}

pub proof fn reordered(first: [Game], second: [Game]) {
  require is_permutation(first, second)
  decreases first.size
  claim equal(total(first), total(second))

  if first.size > 0 {
    (earlier, last) = (first[..first.size - 1], first[first.size - 1])
    if second.find_where(game => game == last) is some(at) {
      reordered(earlier, second.without(at))
      pull_out(second, at)
      sums_of_equals(total(earlier), last, total(second.without(at)), last)
    }
  }
}

pub proof fn one_more(games: [Game], game: Game) {
  claim total(games + [game]) == sum(total(games), game)
}

// Equal games have the same winner.
pub proof fn same_winner(a: Game, b: Game) {
  claim if equal(a, b) {
    at_most(number(0), a) == at_most(number(0), b)
      and at_most(a, number(0)) == at_most(b, number(0))
  }

  substitute(a, number(0), b, number(0))
}

pub proof fn at_least_zero_in_two(a: Game, b: Game) {
  claim at_most(number(0), sum(a, b)) == at_most(negative(a), b)

  order_beside(negative(a), b, a)
  inverse(a)
}

// One comparison tells whether a sum's bounds are past a number.
pub proof fn floor_by_order(a: Game, b: Game, minus: Game, goal: Int) {
  claim if equal(minus, negative(b)) {
    at_most(shifted(minus, goal), a) == (goal <= sum(a, b).floor)
      and at_most(a, shifted(minus, goal)) == (sum(a, b).ceiling <= goal)
  }

  reflexive(b)
  reflexive(sum(a, b))
  inverse(b)
  commutative(minus, b)
  sums_of_equals(b, minus, b, negative(b))
  chain(sum(b, minus), sum(b, negative(b)), number(0))
  chain(sum(minus, b), sum(b, minus), number(0))
  shift_equals(sum(minus, b), number(0), goal)
  shift_beside(minus, goal, b)
  sum_keeps_order(shifted(minus, goal), a, b)
  substitute(sum(shifted(minus, goal), b), sum(a, b), number(goal), sum(a, b))
  against_number(sum(a, b), goal)
}
