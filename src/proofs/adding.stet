// The steps in the proof of adding two values.
part of games

spec fn are_sums(games: [Game], sums: Memo<u64, Value>) -> Bool {
  every pair: u64 {
    if sums.stored(pair) is some(total) {
      pair >> 32 < games.size
        and (pair & 0xffff_ffff) < games.size
        and stands_for(games, total, theory.sum(games[pair >> 32], games[pair & 0xffff_ffff]))
    }
  }
}

proof fn plus_number(stored: Forms, a: Value, b: Value) {
  spec (games, both) =
    (stored.games, theory.sum(as_game(stored.games, a), as_game(stored.games, b)))
  claim if stored.is_sound() and a.form == forms.number_form {
    equal(game_at(games, b, a.ceiling), both)
  }

  claim if stored.is_sound() and b.form == forms.number_form {
    equal(game_at(games, a, b.ceiling), both)
  }

  theory.sum_with_number(as_game(stored.games, b), a.ceiling)
  theory.sum_with_number(as_game(stored.games, a), b.ceiling)
  forms.shift_value(stored.games, b, a.ceiling)
  theory.reflexive(theory.sum(as_game(stored.games, a), as_game(stored.games, b)))
}

// The sum of two values is that of their forms, in either order, shifted by both of their ceilings.
proof fn shifted_sum(games: [Game], a: Value, b: Value, total: Value, shift: Int) {
  claim if is_known(games, a) and is_known(games, b) {
    equal(game_at(games, total, shift), theory.sum(as_game(games, a), as_game(games, b))) == equal(
      game_at(games, total, shift - a.ceiling - b.ceiling),
      theory.sum(games[min(a.form, b.form)], games[max(a.form, b.form)]),
    )
  }

  if is_known(games, a) and is_known(games, b) {
    (first, second, both) = (games[a.form], games[b.form], a.ceiling + b.ceiling)
    lowered = game_at(games, total, shift - both)
    theory.shifts_leave_sums(first, second, a.ceiling, b.ceiling)
    theory.shifts_add(
      games.get(total.form) else theory.number(0),
      total.ceiling + shift - both,
      both,
    )
    theory.shift_equals(lowered, theory.sum(first, second), both)
    theory.commutative(first, second)
    theory.chain(lowered, theory.sum(first, second), theory.sum(second, first))
  }
}

proof fn options_stay(games: [Game], more: [Game], options: Options) {
  claim if games.is_prefix_of(more)
      and are_known(games, options.left)
      and are_known(games, options.right) {
    are_known(more, options.left)
      and as_games(more, options.left) == as_games(games, options.left)
      and are_known(more, options.right)
      and as_games(more, options.right) == as_games(games, options.right)
  }
}

spec fn reach_alike(first: [Game], player: Player, second: [Game]) -> Bool {
  every goal: Game {
    reaches(first, player, goal) == reaches(second, player, goal)
  }
}

// Says whether one of the moves that aren't marked as poor reaches the goal, beside the other game.
spec fn reaches_beside(moves: [Game], other: Game, player: Player, poor: u64, goal: Game) -> Bool {
  any i, move in moves {
    not has_bit(poor, i) and is_as_good(theory.sum(move, other), player, goal)
  }
}

spec fn adds_moves(
  before: [Game],
  after: [Game],
  player: Player,
  moves: [Game],
  other: Game,
  poor: u64,
) -> Bool {
  every goal: Game {
    reaches(after, player, goal)
      == (reaches(before, player, goal) or reaches_beside(moves, other, player, poor, goal))
  }
}

// The player can do as well in the sum without the moves that are marked as poor.
spec fn can_skip(a: Game, b: Game, player: Player, poor_in_a: u64, poor_in_b: u64) -> Bool {
  every goal: Game {
    reaches(theory.sum(a, b).options(player), player, goal)
      == (reaches_beside(a.options(player), b, player, poor_in_a, goal)
        or reaches_beside(b.options(player), a, player, poor_in_b, goal))
  }
}

proof fn skip_nothing(a: Game, b: Game, player: Player) {
  claim can_skip(a, b, player, 0, 0)

  theory.options_of_sum(a, b)
  prove every move in b.options(player) {
    every goal: Game {
      is_as_good(theory.sum(move, a), player, goal) == is_as_good(theory.sum(a, move), player, goal)
    }
  } by {
    theory.commutative(move, a)
    theory.as_good_as_equal(theory.sum(move, a), theory.sum(a, move), player)
  }
}

// Of two moves that haven't been marked, one that the other dominates can be.
proof fn skip_one(
  a: Game,
  b: Game,
  player: Player,
  poor_in_a: u64,
  poor_in_b: u64,
  i: Int,
  k: Int,
) {
  require 0 <= i < min(a.options(player).size, 64), 0 <= k < min(b.options(player).size, 64)
  require can_skip(a, b, player, poor_in_a, poor_in_b),
    not has_bit(poor_in_a, i),
    not has_bit(poor_in_b, k)

  spec (in_a, in_b) = (theory.sum(a.options(player)[i], b), theory.sum(b.options(player)[k], a))
  claim if is_as_good(in_b, player, in_a) {
    can_skip(a, b, player, poor_in_a | (u64(1) <<% i), poor_in_b)
  }

  claim if is_as_good(in_a, player, in_b) {
    can_skip(a, b, player, poor_in_a, poor_in_b | (u64(1) <<% k))
  }

  set_bit_if(poor_in_a, i, true)
  set_bit_if(poor_in_b, k, true)
  dominates(theory.sum(a.options(player)[i], b), theory.sum(b.options(player)[k], a), player)
  dominates(theory.sum(b.options(player)[k], a), theory.sum(a.options(player)[i], b), player)
}

proof fn dominates(better: Game, worse: Game, player: Player) {
  claim every goal: Game {
    if is_as_good(better, player, worse) and is_as_good(worse, player, goal) {
      is_as_good(better, player, goal)
    }
  } by {
    theory.transitive(goal, worse, better)
  }
}

// Trading `before` for `after` is the same as making this move in the game.
spec fn Games.is_gain(
  self,
  game: Value,
  player: Player,
  index: Int,
  after: Value,
  before: Value,
) -> Bool {
  options = @game(game).options(player)
  0 <= index < options.size
    and is_known(@forms.games, after)
    and is_known(@forms.games, before)
    and theory.same_trade(options[index], @game(game), @game(after), @game(before))
}

proof fn compare_moves(
  a: Game,
  i: Int,
  a_after: Game,
  a_before: Game,
  b: Game,
  k: Int,
  b_after: Game,
  b_before: Game,
  player: Player,
  in_a: Game,
  in_b: Game,
) {
  require 0 <= i < a.options(player).size, 0 <= k < b.options(player).size
  require theory.same_trade(a.options(player)[i], a, a_after, a_before),
    equal(in_a, theory.sum(a_after, b_before))
  require theory.same_trade(b.options(player)[k], b, b_after, b_before),
    equal(in_b, theory.sum(a_before, b_after))

  spec (by_a, by_b) = (theory.sum(a.options(player)[i], b), theory.sum(b.options(player)[k], a))
  claim at_most(in_a, in_b) == at_most(by_a, by_b) and at_most(in_b, in_a) == at_most(by_b, by_a)

  (a_move, b_move) = (a.options(player)[i], b.options(player)[k])
  theory.compare_gains(a_move, a, a_after, a_before, b_move, b, b_after, b_before)
  theory.substitute(in_a, in_b, theory.sum(a_after, b_before), theory.sum(a_before, b_after))
  theory.commutative(a, b_move)
}

proof fn added_nimbers(games: [Game], values: [Value], a: Size, b: Size, total: Game) {
  require a < values.size, b < values.size
  claim if are_nimbers(games, values) and equal(total, theory.nimber(a ^ b)) {
    equal(total, theory.sum(as_game(games, values[a]), as_game(games, values[b])))
  }

  (first, second) = (as_game(games, values[a]), as_game(games, values[b]))
  both = theory.sum(theory.nimber(a), theory.nimber(b))
  nimber_at(games, values, a)
  nimber_at(games, values, b)
  theory.sum_of_nimbers(a, b)
  theory.sums_of_equals(first, second, theory.nimber(a), theory.nimber(b))
  theory.chain(total, theory.nimber(a ^ b), both)
}
