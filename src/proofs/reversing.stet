// Why a reversible option can be bypassed.
part of theory

// The goal could be the game's simpler form, as far as the opponent's options show.
pub spec fn resists(goal: Game, player: Player, game: Game) -> Bool {
  if player is :left {
    goal.floor >= game.floor and not reaches(goal.right, :right, game)
  } else {
    goal.ceiling <= game.ceiling and not reaches(goal.left, :left, game)
  }
}

// In this game, the new options are no use to the player, and the replaced ones no use beside them.
pub spec fn stands_in(options: [Game], player: Player, game: Game, replaced: [Game]) -> Bool {
  not reaches(options, player, game) and every goal: Game {
    if resists(goal, player, game) and reaches(replaced, player, goal) {
      reaches(options, player, goal)
    }
  }
}

// The same, for what's been added to some options.
pub spec fn is_replacement(
  before: [Game],
  after: [Game],
  player: Player,
  game: Game,
  replaced: [Game],
) -> Bool {
  reaches(after, player, game) == reaches(before, player, game) and every goal: Game {
    if reaches(before, player, goal)
        or (resists(goal, player, game) and reaches(replaced, player, goal)) {
      reaches(after, player, goal)
    }
  }
}

// The opponent's answer to the option leaves the player no better off than in the game itself.
pub proof fn reverses(game: Game, player: Player, option: Game, index: Int) {
  spec answers = if player is :left { option.right } else { option.left }

  require 0 <= index < answers.size, is_as_good(game, player, answers[index])

  claim not reaches(answers[index].options(player), player, game)
  claim every goal: Game {
    if resists(goal, player, game) and is_as_good(option, player, goal) {
      reaches(answers[index].options(player), player, goal)
    }
  }

  answer = if player is :left { option.right[index] } else { option.left[index] }
  bounds_decide(answer, game)
  bounds_decide(game, answer)
  prove every goal: Game {
    if resists(goal, player, game) and is_as_good(option, player, goal) {
      reaches(answer.options(player), player, goal)
    }
  } by {
    beats_options(option, goal)
    out_of_reach(answer, goal)
    prove every reply in goal.right {
      if at_most(reply, answer) and at_most(answer, game) { at_most(reply, game) }
    } by {
      transitive(reply, answer, game)
    }
  }
}

pub proof fn bypassed(game: Game, left: [Game], right: [Game]) {
  require game.floor < game.ceiling
  require stands_in(left, :left, game, game.left), stands_in(right, :right, game, game.right)
  claim is_choice(left, right) and equal(choice(left, right), game)
  claim ceiling_of(left) == game.ceiling and floor_of(right) == game.floor

  reaches_number(game.left, game.ceiling - 1)
  reaches_number(left, game.ceiling - 1)
  reaches_number(game.right, game.floor + 1)
  reaches_number(right, game.floor + 1)
  prove resists(number(game.ceiling - 1), :left, game)
    and resists(number(game.floor + 1), :right, game)
  prove every option in left { option.floor < game.ceiling } by { bounds_decide(game, option) }
  prove every option in right { option.ceiling > game.floor } by { bounds_decide(option, game) }
  prove is_choice(left, right)
    and ceiling_of(left) == game.ceiling
    and floor_of(right) == game.floor
  other = choice(left, right)
  reflexive(other)
}
