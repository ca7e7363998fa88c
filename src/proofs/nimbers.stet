// Nimbers add without carrying.
part of theory

proof fn options_of_nimber(size: Int) {
  require size >= 0
  claim nimber(size).left.size == size and nimber(size).right.size == size
  claim every i in 0..size {
    nimber(size).left[i] == nimber(i) and nimber(size).right[i] == nimber(i)
  }
}

proof fn distinct_nimbers(a: Int, b: Int) {
  require a >= 0, b >= 0, a != b
  claim not at_most(nimber(a), nimber(b)) and not at_most(nimber(b), nimber(a))

  (low, high) = (min(a, b), max(a, b))
  options_of_nimber(high)
  reflexive(nimber(high))
}

proof fn smaller_part(a: Size, b: Size, goal: Int) {
  require goal >= 0
  claim (a ^ b) >= 0 and (goal ^ b) >= 0 and (goal ^ a) >= 0 by bits
  claim if goal < (a ^ b) { (goal ^ b) < a or (goal ^ a) < b } by bits
  claim ((goal ^ b) ^ b) == goal and (a ^ (goal ^ a)) == goal by bits
  claim (goal == a) == ((goal ^ b) == (a ^ b)) and (goal == b) == ((a ^ goal) == (a ^ b)) by bits
  claim (a ^ goal) >= 0 by bits
}

// A move in the sum leaves any smaller nimber, and never the same one.
pub proof fn sum_of_nimbers(a: Size, b: Size) {
  decreases a + b
  claim equal(sum(nimber(a), nimber(b)), nimber(a ^ b))

  (both, goal) = (sum(nimber(a), nimber(b)), nimber(a ^ b))
  options_of_nimber(a)
  options_of_nimber(b)
  options_of_nimber(a ^ b)
  options_of_sum(nimber(a), nimber(b))
  prove every i in 0..a { is_apart(sum(nimber(i), nimber(b)), goal) } by {
    smaller_part(a, b, i)
    sum_of_nimbers(i, b)
    equal_to_other(sum(nimber(i), nimber(b)), i ^ b, a ^ b)
  }

  prove every i in 0..b { is_apart(sum(nimber(a), nimber(i)), goal) } by {
    smaller_part(a, b, i)
    sum_of_nimbers(a, i)
    equal_to_other(sum(nimber(a), nimber(i)), a ^ i, a ^ b)  // This mirrors the step above.
  }

  prove every i in 0..(a ^ b) { is_apart(both, nimber(i)) } by {
    smaller_part(a, b, i)
    if (i ^ b) < a {
      sum_of_nimbers(i ^ b, b)
      has_equal_move(both, i ^ b, nimber(i))
    } else {
      sum_of_nimbers(a, i ^ a)
      has_equal_move(both, a + (i ^ a), nimber(i))
    }
  }

  prove every option in both.left { is_apart(option, goal) }
  prove every option in both.right { is_apart(option, goal) }
  prove every option in goal.left { is_apart(both, option) }

  // With this last side, no move in either game reaches the other, so the two are equal.
  prove every option in goal.right { is_apart(both, option) }
}

// Neither game is at most the other.
spec fn is_apart(a: Game, b: Game) -> Bool { not at_most(a, b) and not at_most(b, a) }

proof fn equal_to_other(game: Game, size: Int, other: Int) {
  require size >= 0, other >= 0, size != other, equal(game, nimber(size))
  claim is_apart(game, nimber(other))

  distinct_nimbers(size, other)
  reflexive(nimber(other))
  substitute(game, nimber(other), nimber(size), nimber(other))
}

proof fn has_equal_move(game: Game, at: Int, other: Game) {
  require 0 <= at < game.left.size, at < game.right.size
  require equal(game.left[at], other), equal(game.right[at], other)
  claim is_apart(game, other)
}
