// What a player can secure when moves are taxed, and what that says of a sum with no tax.
part of theory

pub spec fn Game.floor_for(self, player: Player) -> Int {
  if player is :left { @floor } else { -@ceiling }
}

// The player gets at least the goal by moving second, either with no tax or at one up to this.
pub spec fn secures(game: Game, player: Player, goal: Int, highest_tax: Int) -> Bool {
  decreases (game.size(), 2)

  goal <= game.floor_for(player) or any tax in 0..=highest_tax {
    holds(game, player, goal, tax, game.options(player.opponent()).size)
  }
}

// The player gets the goal if they have to start, and after each of the opponent's first few moves.
pub spec fn holds(game: Game, player: Player, goal: Int, tax: Int, count: Int) -> Bool {
  decreases (game.size(), 1)

  gains(game, player, goal, tax) and every i, reply in game.options(player.opponent()) {
    i >= count or survives(reply, player, goal - tax, tax)
  }
}

// The player gets the goal by either moving here or leaving it to the opponent.
pub spec fn survives(game: Game, player: Player, goal: Int, tax: Int) -> Bool {
  decreases (game.size(), 3)

  secures(game, player, goal, tax) or gains(game, player, goal, tax)
}

// The player gets the goal by moving first, and paying the tax.
pub spec fn gains(game: Game, player: Player, goal: Int, tax: Int) -> Bool {
  decreases (game.size(), 0)

  any option in game.options(player) { secures(option, player, goal + tax, tax) }
}

// Lifting the tax costs the player at most one payment of it.
pub proof fn without_tax(game: Game, player: Player, goal: Int, highest_tax: Int) {
  decreases game.size()
  claim if highest_tax >= 0 and secures(game, player, goal, highest_tax) {
    goal - highest_tax - 1 <= game.floor_for(player) and goal <= -game.floor_for(player.opponent())
  }

  replies = game.options(player.opponent())
  prove every tax in 0..=highest_tax {
    if holds(game, player, goal, tax, replies.size) {
      goal - tax - 1 <= game.floor_for(player) and goal <= -game.floor_for(player.opponent())
    }
  } by {
    prove every option in game.options(player) {
      if secures(option, player, goal + tax, tax) { goal - 1 <= option.floor_for(player) }
    } by {
      without_tax(option, player, goal + tax, tax)
    }

    prove every reply in replies {
      if survives(reply, player, goal - tax, tax) {
        goal - tax <= -reply.floor_for(player.opponent())
      }
    } by {
      without_tax(reply, player, goal - tax, tax)
      prove every answer in reply.options(player) {
        if secures(answer, player, goal, tax) { goal - tax - 1 <= answer.floor_for(player) }
      } by {
        without_tax(answer, player, goal, tax)
      }
    }
  }
}

proof fn lower_goal(game: Game, player: Player, goal: Int, lower: Int, tax: Int) {
  decreases (game.size(), 3)
  claim if lower <= goal and secures(game, player, goal, tax) { secures(game, player, lower, tax) }
  claim if lower <= goal and gains(game, player, goal, tax) { gains(game, player, lower, tax) }

  count = game.options(player.opponent()).size
  lower_gain(game, player, goal, lower, tax)
  prove every paid in 0..=tax {
    if lower <= goal and holds(game, player, goal, paid, count) {
      holds(game, player, lower, paid, count)
    }
  } by {
    lower_hold(game, player, goal, lower, paid, count)
  }
}

proof fn lower_hold(game: Game, player: Player, goal: Int, lower: Int, tax: Int, count: Int) {
  require lower <= goal, holds(game, player, goal, tax, count)
  decreases (game.size(), 2)
  claim holds(game, player, lower, tax, count)

  lower_gain(game, player, goal, lower, tax)
  prove every reply in game.options(player.opponent()) {
    if survives(reply, player, goal - tax, tax) { survives(reply, player, lower - tax, tax) }
  } by {
    lower_goal(reply, player, goal - tax, lower - tax, tax)
  }
}

proof fn lower_gain(game: Game, player: Player, goal: Int, lower: Int, tax: Int) {
  decreases (game.size(), 1)
  claim if lower <= goal and gains(game, player, goal, tax) { gains(game, player, lower, tax) }

  if game.options(player).first_where(option => secures(option, player, goal + tax, tax))
      is some(best) {
    lower_goal(best, player, goal + tax, lower + tax, tax)
  }
}

pub proof fn one_more_reply(game: Game, player: Player, goal: Int, next: Int, tax: Int, done: Int) {
  spec replies = game.options(player.opponent())

  require 0 <= done < replies.size, holds(game, player, goal, tax, done)
  require survives(replies[done], player, next - tax, tax)

  claim holds(game, player, min(goal, next), tax, done + 1)

  lower_hold(game, player, goal, min(goal, next), tax, done)
  lower_goal(game.options(player.opponent())[done], player, next - tax, min(goal, next) - tax, tax)
}

// What's secured in two games is secured in their sum, at the higher of their two taxes.
pub proof fn secured_in_sum(
  a: Game,
  b: Game,
  player: Player,
  in_a: Int,
  in_b: Int,
  highest_tax: Int,
) {
  decreases (a.size() + b.size(), 2)
  claim if secures(a, player, in_a, highest_tax) and secures(b, player, in_b, highest_tax) {
    secures(sum(a, b), player, in_a + in_b, highest_tax)
  }

  opponent = player.opponent()
  prove every tax in 0..=highest_tax {
    if secures(a, player, in_a, tax)
        and secures(b, player, in_b, tax)
        and (holds(a, player, in_a, tax, a.options(opponent).size)
          or holds(b, player, in_b, tax, b.options(opponent).size)) {
      holds(sum(a, b), player, in_a + in_b, tax, sum(a, b).options(opponent).size)
    }
  } by {
    options_of_sum(a, b)
    gained_in_sum(a, b, player, in_a, in_b, tax)
    after_replies(a, player, in_a, tax)
    after_replies(b, player, in_b, tax)
    prove every reply in a.options(opponent) {
      survives(sum(reply, b), player, in_a + in_b - tax, tax)
    } by {
      secured_in_sum(reply, b, player, in_a - tax, in_b, tax)
      gained_in_sum(reply, b, player, in_a - tax, in_b, tax)
    }

    prove every reply in b.options(opponent) {
      survives(sum(a, reply), player, in_a + in_b - tax, tax)
    } by {
      secured_in_sum(a, reply, player, in_a, in_b - tax, tax)
      gained_in_sum(a, reply, player, in_a, in_b - tax, tax)
    }
  }
}

proof fn gained_in_sum(a: Game, b: Game, player: Player, in_a: Int, in_b: Int, tax: Int) {
  decreases (a.size() + b.size(), 1)
  claim if (gains(a, player, in_a, tax) and secures(b, player, in_b, tax))
      or (secures(a, player, in_a, tax) and gains(b, player, in_b, tax)) {
    gains(sum(a, b), player, in_a + in_b, tax)
  }

  prove every i, option in a.options(player) {
    if secures(option, player, in_a + tax, tax) and secures(b, player, in_b, tax) {
      secures(sum(a, b).options(player)[i], player, in_a + in_b + tax, tax)
    }
  } by {
    secured_in_sum(option, b, player, in_a + tax, in_b, tax)
  }

  prove every i, option in b.options(player) {
    if secures(a, player, in_a, tax) and secures(option, player, in_b + tax, tax) {
      secures(sum(a, b).options(player)[a.options(player).size + i], player, in_a + in_b + tax, tax)
    }
  } by {
    secured_in_sum(a, option, player, in_a, in_b + tax, tax)
  }
}

// The opponent gains nothing by a move at a higher tax than the player needs.
proof fn after_replies(game: Game, player: Player, goal: Int, highest_tax: Int) {
  claim if highest_tax >= 0 and secures(game, player, goal, highest_tax) {
    every reply in game.options(player.opponent()) {
      survives(reply, player, goal - highest_tax, highest_tax)
    }
  }

  prove every reply in game.options(player.opponent()) {
    if highest_tax >= 0 and secures(game, player, goal, highest_tax) {
      survives(reply, player, goal - highest_tax, highest_tax)
    }
  } by {
    prove every tax in 0..=highest_tax {
      if survives(reply, player, goal - tax, tax) {
        survives(reply, player, goal - highest_tax, highest_tax)
      }
    } by {
      lower_goal(reply, player, goal - tax, goal - highest_tax, tax)
    }
  }
}

pub proof fn secured_when_shifted(game: Game, player: Player, goal: Int, tax: Int, shift: Int) {
  spec own = if player is :left { shift } else { -shift }
  claim secures(game, player, goal, tax) == secures(shifted(game, shift), player, goal + own, tax)

  amount = if player is :left { shift } else { -shift }
  secured_in_sum(game, number(shift), player, goal, amount, tax)
  secured_in_sum(shifted(game, shift), number(-shift), player, goal + amount, -amount, tax)
  sum_with_number(game, shift)
  sum_with_number(shifted(game, shift), -shift)
  shifts_add(game, shift, -shift)
  no_shift(game)
}
