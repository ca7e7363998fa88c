// The search for who wins an unsolved island beside other games. It's an alpha-beta search with a
// null window, so it needs only one good move from the winner at each turn.
part of explorer

// An island that may be empty, the islands that have broken off it, and the game that it's being
// weighed against. Those two are kept apart, since their sum would be a new form at every step.
data Sum<n> { island: Moves<n>, loose: Value, other: Value }

// Returns the child beside another game, and who the player is in that sum.
inline fn Child.beside<n>(
  self,
  edit games: Games,
  other: Value,
  player: Player,
) -> (Sum<n>, Player) {
  if @is_negated {
    (Sum { island: @island, loose: @loose, other: games.negative(other) }, player.opponent())
  } else {
    (Sum { island: @island, loose: @loose, other }, player)
  }
}

fn Explorer.child_floor<n>(
  edit self,
  edit games: Games,
  child: Child<n>,
  other: Value,
  player: Player,
  goal: Int,
) -> Int {
  (game, side) = child.beside(edit games, other, player)
  @floor_of(edit games, game, side, goal)
}

// How much more the sum is worth to the player than it would be if both games had a ceiling of
// zero.
inline fn Sum.shift<n>(self, player: Player) -> Int { player.own(@loose.ceiling + @other.ceiling) }

// Finds whether the sum's floor for the player reaches the goal. If so, it returns a number from
// the goal up to the floor, and otherwise one below the goal that's at least the floor. A goal of 0
// asks whether the player wins when their opponent starts.
inline fn Explorer.floor_of<n>(
  edit self,
  edit games: Games,
  game: Sum<n>,
  player: Player,
  goal: Int,
) -> Int {
  @at_a_glance(edit games, game, player, goal) else @search(edit games, game, player, goal)
}

// Answers as `floor_of` does, if that takes no search.
simd fn Explorer.at_a_glance<n>(
  edit self,
  edit games: Games,
  game: Sum<n>,
  player: Player,
  goal: Int,
) -> Int? {
  if game.island.is_empty() {
    return floor_of_pair(edit games, game.loose, game.other, player, goal)
  }

  @recall(game, player, goal) else @in_pieces(edit games, game, player, goal, player)
}

// Answers as `floor_of` does if the cutter, who may be either player, wins even with the island cut
// up.
inline fn Explorer.in_pieces<n>(
  edit self,
  edit games: Games,
  game: Sum<n>,
  player: Player,
  goal: Int,
  cutter: Player,
) -> Int? {
  pieces = try @cuts[Int(cutter)].best_for(game.island)
  var values = [zero; cuts.max_pieces], count = 0
  var least = game.loose.floor_for(player) + game.other.floor_for(player)
  var spreads = game.loose.spread() + game.other.spread()
  var widest = max(game.loose.spread(), game.other.spread())
  for piece in pieces {
    if piece.is_empty() { break }
    part = piece.within(game.island)
    if part.is_empty() { continue }
    value = @scattered_value(edit games, part)
    (values[count], count) = (value, count + 1)
    least += value.floor_for(player)
    (spreads, widest) = (spreads + value.spread(), max(widest, value.spread()))
  }

  most = least + spreads - widest
  bound = if least >= goal {
    least
  } else if most < goal {
    most
  } else {
    var total = game.loose
    for value in values[..count] { total = games.sum(total, value) }
    floor_of_pair(edit games, total, game.other, player, goal)
  }

  if (bound >= goal) == (cutter == player) { bound } else { none }
}

inline fn Explorer.recall<n>(self, game: Sum<n>, player: Player, goal: Int) -> Int? {
  Sum { island, loose, other } = game

  // The floor of a sum is at least the two floors together, and at most one's floor and the other's
  // ceiling. A player's ceiling is the negative of their opponent's floor.
  alone = try @floors.alone(island)
  floor = loose.floor_for(player) + other.floor_for(player)
  ceiling = loose.ceiling_for(player) + other.ceiling_for(player)
  least = alone.least(player) + floor
  if least >= goal { return least }
  most = min(
    alone.most(player) + ceiling,
    ceiling - max(loose.spread(), other.spread()) - alone.least(player.opponent()),
  )
  if most < goal { return most }
  if loose.is_number() and other.is_number() { return none }

  if @floors.beside(island, loose.form, other.form) is some(known) {
    shift = game.shift(player)
    if known.least(player) + shift >= goal { return known.least(player) + shift }
    if known.most(player) + shift < goal { return known.most(player) + shift }
  }

  if loose.is_number() or other.is_number() { return none }
  known = try @floors.beside(island, loose.form, forms.number_form)
  low = player.own(loose.ceiling) + other.floor_for(player)
  if known.least(player) + low >= goal { return known.least(player) + low }
  high = low + min(known.most(player) + other.spread(), -known.least(player.opponent()))
  if high < goal { high } else { none }
}

// The bound says on which side of the goal the player's floor is, and is no further out than that.
pub spec fn is_bound(bound: Int, game: theory.Game, player: Player, goal: Int) -> Bool {
  floor = if player is :left { game.floor } else { -game.ceiling }
  if bound >= goal { bound <= floor } else { floor <= bound }
}

pub inline fn floor_of_pair(
  edit games: Games,
  a: Value,
  b: Value,
  player: Player,
  goal: Int,
) -> Int {
  claim if (old games).knows(a) and (old games).knows(b) {
    games.is_sound()
      and is_bound(result, theory.sum((old games).game(a), (old games).game(b)), player, goal)
  }

  spec (first, second) = (games.game(a), games.game(b))
  least = a.floor_for(player) + b.floor_for(player)
  most = least + min(a.spread(), b.spread())
  if least >= goal { return least }
  if most < goal { return most }

  minus = games.negative(b)
  bar = minus.shifted(player.own(goal))
  proof forms.shift_value(games.forms.games, minus, player.own(goal))
  proof theory.floor_by_order(first, second, games.game(minus), player.own(goal))
  reaches = if player is :left { games.is_at_most(bar, a) } else { games.is_at_most(a, bar) }
  if reaches { goal } else { goal - 1 }
}

// Finding an island's value costs about as much as a search for each of its moves. The 4 was only
// found by timing, and changes no answer.
inline fn visits_before_solving<n>(island: Moves<n>) -> Int { island.count() + 4 }

simd fn Explorer.search<n>(
  edit self,
  edit games: Games,
  game: Sum<n>,
  player: Player,
  goal: Int,
) -> Int {
  var history = @floors.visit(game.island)
  if history.visits == 1 {
    history.idle_link = @idle_link(edit games, game.island).map(move => u8(move))
    if history.idle_link is some(move) { @floors.note_idle_link(game.island, move) }
  }

  bound = if history.idle_link is some(move) {
    child = @child_of(edit games, @graph.struck(game.island, move), game.loose)
    @child_floor(edit games, child, game.other, player, goal)
  } else if history.visits > visits_before_solving(game.island) {
    // Bounds aren't doing much good here, and the island's value will answer every question.
    value = @value_of(edit games, game.island)
    total = games.sum(value, game.loose)
    floor_of_pair(edit games, total, game.other, player, goal)
  } else {
    // If the other game's floor is enough, the answer will serve for many more games than this one.
    if not game.other.is_number() {
      least = game.other.floor_for(player)
      rough = @floor_of(edit games, Sum { ..game, other: zero }, player, goal - least) + least
      if rough >= goal { return rough }
    }

    @try_replies(edit games, game, player, goal)
  }

  edit known = @floors.ranges(game.island, game.loose.form, game.other.form)
  if bound >= goal {
    known.raise(player, bound - game.shift(player))
  } else {
    known.lower(player, bound - game.shift(player))
  }

  bound
}

inline fn Explorer.try_replies<n>(
  edit self,
  edit games: Games,
  game: Sum<n>,
  player: Player,
  goal: Int,
) -> Int {
  start = @children.size
  bound = -1 - @best_reply(edit games, game, player.opponent(), -goal)
  @children.truncate(start)
  if bound < goal or not game.loose.is_number() or not game.other.is_number() { return bound }

  shift = game.shift(player)
  shift + @against_number(edit games, game.island, player, goal - shift, bound - shift)
}

// Less than any floor, for a player who has no move.
const hopeless = -(1 << 62)

// A game with this much at stake is usually a better place to move than an island is.
const urgent = 3 * whole_move

// Answers as `floor_of` does, about the highest floor that the mover can get by one move.
inline fn Explorer.best_reply<n>(
  edit self,
  edit games: Games,
  game: Sum<n>,
  mover: Player,
  goal: Int,
) -> Int {
  // Look at every move before searching any, since one may already be known to be good enough.
  for place in Place.all {
    for i in 0..games.forms.options_of(game.at(place).form, mover).size {
      after = game.with_value(place, games.forms.option(game.at(place), mover, i))
      if @at_a_glance(edit games, after, mover, goal) is some(bound) and bound >= goal {
        return bound
      }
    }
  }

  start = @children.size
  var best = @glance_at_moves(edit games, game, mover, goal)
  if best >= goal { return best }

  for is_urgent in [true, false] {
    for place in Place.all {
      value = game.at(place)
      if (value.spread() >= urgent) != is_urgent { continue }
      for i in 0..games.forms.options_of(value.form, mover).size {
        after = game.with_value(place, games.forms.option(value, mover, i))
        best = max(best, @floor_of(edit games, after, mover, goal))
        if best >= goal { return best }
      }
    }

    while @children.size > start {
      (after, side) = @most_promising(start).beside(edit games, game.other, mover)
      best = max(best, @recall(after, side, goal) else @search(edit games, after, side, goal))
      if best >= goal { return best }
    }
  }

  best
}

// Returns the best bound of the moves in the island that take no search, and stops at one that
// reaches the goal. The others are pushed on `children`.
inline fn Explorer.glance_at_moves<n>(
  edit self,
  edit games: Games,
  game: Sum<n>,
  mover: Player,
  goal: Int,
) -> Int {
  // Each has a move's gain, above a byte that's highest for the first move.
  var ranked = [i32(0); 64 * n], count = 0, best = hopeless
  for move in @candidates(game.island, mover).listed() {
    ranked[count] = i32(256 * @graph.gain(game.island, mover, move) + 255 - move)
    count += 1
  }

  while count > 0 {
    var top = 0
    for k in 1..count {
      top = if ranked[k] > ranked[top] { k } else { top }
    }

    move = 255 - Int(ranked[top] & 255)
    count -= 1
    ranked[top] = ranked[count]

    // Most moves are so poor that the other player wins in pieces, and those needn't be split up.
    unsplit = Sum { ..game, island: game.island.without(@graph.overlapping(move)) }
    if @in_pieces(edit games, unsplit, mover, goal, mover.opponent()) is some(bound) {
      best = max(best, bound)
      continue
    }

    child = @child_of(edit games, @graph.after(game.island, move), game.loose)
    (after, side) = child.beside(edit games, game.other, mover)
    if @at_a_glance(edit games, after, side, goal) is some(bound) {
      if bound >= goal { return bound }
      best = max(best, bound)
    } else {
      @children.push(Child { ..child, promise: @promise_of(child, side) })
    }
  }

  best
}

// Takes a child off the stack, from among those at `start` or above.
inline fn Explorer.most_promising<n>(edit self, start: Int) -> Child<n> {
  var top = start
  for k in start + 1..@children.size {
    top = if @children[k].promise > @children[top].promise { k } else { top }
  }

  @children.swap_remove(top)
}

type Place = other | loose

inline fn Sum.at<n>(self, place: Place) -> Value {
  if place is :other { @other } else { @loose }
}

inline fn Sum.with_value<n>(self, place: Place, value: Value) -> Sum<n> {
  if place is :other { Sum { ..self, other: value } } else { Sum { ..self, loose: value } }
}

// A rough measure of how good a child is for the player who chose it, in 48ths of a move. The
// loose islands count as the middle of their bounds.
inline fn Explorer.promise_of<n>(self, child: Child<n>, player: Player) -> i32 {
  sixths = @graph.rough_worth(child.island, player)
  sixteenths = player.own(child.loose.floor + child.loose.ceiling) / (whole_move / 8)
  i32(8 * sixths + 3 * sixteenths)
}

// An island whose options all leave the player at least `bound` could still be a number below the
// goal. So the opponent also gets to move in the goal, as a number. Any other game in a sum would
// have made that move needless.
inline fn Explorer.against_number<n>(
  edit self,
  edit games: Games,
  island: Moves<n>,
  player: Player,
  goal: Int,
  bound: Int,
) -> Int {
  if goal <= 0 and goal % whole_move == 0 { return min(bound, 0) & -whole_move }

  lesser = goal - min(goal & -goal, whole_move)
  alone = Sum { island, loose: zero, other: zero }
  reply = @floor_of(edit games, alone, player.opponent(), -lesser)
  if reply >= -lesser { -reply } else { max(goal, min(bound, -1 - reply)) }
}
