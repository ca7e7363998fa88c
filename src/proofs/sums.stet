// The laws of sums.
part of theory

pub proof fn options_of_sum(a: Game, b: Game) {
  claim sum(a, b).left.size == a.left.size + b.left.size
  claim sum(a, b).right.size == a.right.size + b.right.size
  claim every i, option in a.left { sum(a, b).left[i] == sum(option, b) }
  claim every i, option in b.left { sum(a, b).left[a.left.size + i] == sum(a, option) }
  claim every i, option in a.right { sum(a, b).right[i] == sum(option, b) }
  claim every i, option in b.right { sum(a, b).right[a.right.size + i] == sum(a, option) }
  claim every i, option in sum(a, b).left {
    option == if i < a.left.size { sum(a.left[i], b) } else { sum(a, b.left[i - a.left.size]) }
  }

  claim every i, option in sum(a, b).right {
    option == if i < a.right.size { sum(a.right[i], b) } else { sum(a, b.right[i - a.right.size]) }
  }
}

// A game is never at most an option of Left's, or anything that's at most one. Likewise for Right.
pub proof fn beats_options(game: Game, other: Game) {
  claim if at_most(game, other) {
    every option in game.left { not at_most(other, option) }
  }

  claim if at_most(other, game) {
    every option in game.right { not at_most(option, other) }
  }
}

pub proof fn commutative(a: Game, b: Game) {
  decreases a.size() + b.size()
  claim equal(sum(a, b), sum(b, a))

  options_of_sum(a, b)
  options_of_sum(b, a)
  prove every option in a.left {
    not at_most(sum(b, a), sum(option, b)) and not at_most(sum(a, b), sum(b, option))
  } by {
    commutative(option, b)
  }

  prove every option in b.left {
    not at_most(sum(b, a), sum(a, option)) and not at_most(sum(a, b), sum(option, a))
  } by {
    commutative(a, option)
  }

  prove every option in a.right {
    not at_most(sum(option, b), sum(b, a)) and not at_most(sum(b, option), sum(a, b))
  } by {
    commutative(option, b)
  }

  prove every option in b.right {
    not at_most(sum(a, option), sum(b, a)) and not at_most(sum(option, a), sum(a, b))
  } by {
    commutative(a, option)
  }

  unfold at_most(sum(a, b), sum(b, a))
  unfold at_most(sum(b, a), sum(a, b))
}

pub proof fn associative(a: Game, b: Game, c: Game) {
  decreases a.size() + b.size() + c.size()
  claim sum(sum(a, b), c) == sum(a, sum(b, c))

  (first, second) = (sum(sum(a, b), c), sum(a, sum(b, c)))
  prove every option in a.left { sum(sum(option, b), c) == sum(option, sum(b, c)) } by {
    associative(option, b, c)
  }

  prove every option in b.left { sum(sum(a, option), c) == sum(a, sum(option, c)) } by {
    associative(a, option, c)
  }

  prove every option in c.left { sum(sum(a, b), option) == sum(a, sum(b, option)) } by {
    associative(a, b, option)
  }

  prove every option in a.right { sum(sum(option, b), c) == sum(option, sum(b, c)) } by {
    associative(option, b, c)
  }

  prove every option in b.right { sum(sum(a, option), c) == sum(a, sum(option, c)) } by {
    associative(a, option, c)
  }

  prove every option in c.right { sum(sum(a, b), option) == sum(a, sum(b, option)) } by {
    associative(a, b, option)
  }

  options_of_sum(a, b)
  options_of_sum(b, c)
  options_of_sum(sum(a, b), c)
  options_of_sum(a, sum(b, c))
  prove first.left == second.left
  prove first.right == second.right
}

pub proof fn sum_keeps_order(a: Game, b: Game, c: Game) {
  decreases a.size() + b.size() + c.size()
  claim at_most(sum(a, c), sum(b, c)) == at_most(a, b)

  options_of_sum(a, c)
  prove every option in a.left { at_most(sum(b, c), sum(option, c)) == at_most(b, option) } by {
    sum_keeps_order(b, option, c)
  }

  prove every option in b.right { at_most(sum(option, c), sum(a, c)) == at_most(option, a) } by {
    sum_keeps_order(option, a, c)
  }

  if at_most(a, b) {
    prove every option in c.left { not at_most(sum(b, c), sum(a, option)) } by {
      sum_keeps_order(a, b, option)

      // Left has the same move beside `b`, and it's at least as good.
      transitive(sum(b, c), sum(a, option), sum(b, option))
    }

    prove every option in c.right { not at_most(sum(b, option), sum(a, c)) } by {
      sum_keeps_order(a, b, option)
    }
  }

  bounds_decide(sum(a, c), sum(b, c))
  unfold at_most(sum(a, c), sum(b, c))
}

pub proof fn sum_with_number(game: Game, shift: Int) {
  decreases game.size()
  claim sum(game, number(shift)) == shifted(game, shift)
  claim sum(number(shift), game) == shifted(game, shift)

  prove every option in game.left {
    sum(option, number(shift)) == shifted(option, shift)
      and sum(number(shift), option) == shifted(option, shift)
  } by {
    sum_with_number(option, shift)
  }

  prove every option in game.right {
    sum(option, number(shift)) == shifted(option, shift)
      and sum(number(shift), option) == shifted(option, shift)
  } by {
    sum_with_number(option, shift)
  }

  options_of_sum(game, number(shift))
}

pub proof fn shifts_leave_sums(a: Game, b: Game, first: Int, second: Int) {
  claim sum(shifted(a, first), shifted(b, second)) == shifted(sum(a, b), first + second)

  sum_with_number(a, first)
  sum_with_number(b, second)
  sum_with_number(sum(a, b), second)
  sum_with_number(shifted(sum(a, b), second), first)
  associative(number(first), a, shifted(b, second))
  associative(a, b, number(second))
  shifts_add(sum(a, b), second, first)
}

// Equal games can stand for each other in a sum.
pub proof fn sums_of_equals(a: Game, b: Game, same_a: Game, same_b: Game) {
  claim if equal(a, same_a) and equal(b, same_b) { equal(sum(a, b), sum(same_a, same_b)) }

  sum_keeps_order(same_a, a, b)
  order_beside(b, same_b, same_a)
}

proof fn order_beside(a: Game, b: Game, c: Game) {
  claim at_most(sum(c, a), sum(c, b)) == at_most(a, b)

  commutative(c, a)
  substitute(sum(c, a), sum(c, b), sum(a, c), sum(b, c))
  sum_keeps_order(a, b, c)
}

pub proof fn cancel(a: Game, b: Game, common: Game, c: Game, d: Game) {
  require equal(a, sum(common, c)), equal(b, sum(common, d))
  claim same_trade(a, b, c, d)

  prove every x: Game {
    every y: Game {
      at_most(sum(a, x), sum(b, y)) == at_most(sum(c, x), sum(d, y))
        and at_most(sum(b, y), sum(a, x)) == at_most(sum(d, y), sum(c, x))
    }
  } by {
    associative(common, c, x)
    associative(common, d, y)
    substitute(sum(a, x), sum(b, y), sum(common, sum(c, x)), sum(common, sum(d, y)))
    order_beside(sum(c, x), sum(d, y), common)
    order_beside(sum(d, y), sum(c, x), common)
  }
}

pub proof fn trade_keeps_order(a: Game, b: Game, c: Game, d: Game) {
  claim if same_trade(a, b, c, d) { at_most(a, b) == at_most(c, d) }

  sum_keeps_order(a, b, number(0))
}

// Two moves in a sum compare as their gains do.
pub proof fn compare_gains(
  a_after: Game,
  a: Game,
  p: Game,
  q: Game,
  b_after: Game,
  b: Game,
  r: Game,
  s: Game,
) {
  require same_trade(a_after, a, p, q), same_trade(b_after, b, r, s)
  claim at_most(sum(a_after, b), sum(a, b_after)) == at_most(sum(p, s), sum(q, r))
  claim at_most(sum(a, b_after), sum(a_after, b)) == at_most(sum(q, r), sum(p, s))

  commutative(p, b)
  commutative(q, b_after)
  substitute(sum(p, b), sum(q, b_after), sum(b, p), sum(b_after, q))
  substitute(sum(p, s), sum(q, r), sum(s, p), sum(r, q))
}

pub proof fn shift_beside(a: Game, shift: Int, b: Game) {
  claim sum(shifted(a, shift), b) == shifted(sum(a, b), shift)
  claim sum(a, shifted(b, shift)) == shifted(sum(a, b), shift)

  no_shift(a)
  shifts_leave_sums(a, b, shift, 0)
  shifts_leave_sums(a, b, 0, shift)
}
