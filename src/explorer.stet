// Finds the values of the positions that can arise in one island, on the graph of its moves.
//
// A small position is solved by trying every move. A large one has millions of positions below it,
// but only a few hundred of those appear in its canonical form. So its value is guessed from its
// best moves, and a search for a winner, which skips most positions, shows that the others can't
// change it.
part duels

import ./conflicts { Conflicts, Remains }
import ./cuts { Cuts }
import ./floors { Floors }
import ./forms { Value, whole_move, zero }
import ./games { Games }
import ./grid { Grid, Placement }
import ./memo { Memo }
import ./mirrors { Image, Mirrors }
import ./moves { Moves, no_moves, only }
import ./rivals { Rivals }
import ./symmetry { Symmetries }
import ./theory
import ./tiles { Player, Rules }

// Positions with up to this many moves are solved by trying them all. They only affect the speed.
pub data Sizes {
  in_search: Int,    // one that a search could go into instead
  when_needed: Int,  // one whose value has to be known, such as a piece of a cut
}

// A larger island is searched for longer, so it pays to solve larger pieces of it.
pub fn Sizes.suiting(move_count: Int) -> Sizes {
  Sizes { in_search: 12, when_needed: (move_count * 2 / 5).clamp(14, 22) }
}

pub type Explorer<n> {
  graph: Conflicts<n>,
  mirrors: Mirrors<n>,
  rivals: Rivals<n>,
  sizes: Sizes,
  values: Memo<Moves<n>, Value>,
  cuts: [Cuts<n>; 2],  // by player
  floors: Floors<n>,
  children: List<Child<n>> = [],  // a stack, with the moves of each position that's being searched
}

// What a move leaves: its largest island, unless that's solved, and the value of all the others.
// With `is_negated`, both are as they'd be with the players' roles swapped.
data Child<n> { island: Moves<n>, loose: Value, is_negated: Bool = false, promise: i32 = 0 }

pub fn Explorer.new<n>(
  island: Grid,
  rules: Rules,
  placements: [Placement],
  sizes: Sizes,
) -> Explorer<n> {
  graph = Conflicts.of<n>(island, rules, placements)
  mirrors = Mirrors.of<n>(island, rules, placements, Symmetries.of(rules).motions_of(island))
  rivals = Rivals.of(graph)
  count = graph.all.count()

  // A larger island is searched for far longer, so it repays far more tries at finding good cuts.
  // The cube and the 1600 were only found by timing, and change no answer.
  tries = if count > sizes.when_needed { count * count * count / 1600 } else { 0 }
  cuts = [
    Cuts.of(graph, :left, sizes.when_needed, tries),
    Cuts.of(graph, :right, sizes.when_needed, tries),
  ]
  Explorer {
    graph,
    mirrors,
    rivals,
    sizes,
    cuts,
    values: Memo.new(no_moves<n>(), zero),
    floors: Floors.new<n>(),
  }
}

pub fn Explorer.positions_solved<n>(self) -> Int { @values.size }

// Returns the value of the whole island.
pub fn Explorer.value<n>(edit self, edit games: Games) -> Value {
  @value_of(edit games, @graph.all)
}

// Returns the value of what a first move leaves.
pub fn Explorer.option<n>(edit self, edit games: Games, move: Int) -> Value {
  @sum_of(edit games, @graph.after(@graph.all, move))
}

// Answers as `floor_of` does, about what a first move leaves beside another game.
pub fn Explorer.floor_after<n>(
  edit self,
  edit games: Games,
  move: Int,
  player: Player,
  other: Value,
  goal: Int,
) -> Int {
  child = @child_of(edit games, @graph.after(@graph.all, move), zero)
  @child_floor(edit games, child, other, player, goal)
}

inline fn Explorer.sum_of<n>(edit self, edit games: Games, parts: Remains<n>) -> Value {
  var total = zero, remains = @graph.keeping(parts, @rivals.thinned(parts.moves))
  while not remains.moves.is_empty() {
    island = @graph.take_island(edit remains)
    value = @value_of(edit games, island)
    total = games.sum(total, value)
  }

  total
}

inline fn Explorer.value_of<n>(edit self, edit games: Games, island: Moves<n>) -> Value {
  image = @mirrors.standard(island)
  value = @values.get(image.island) else @solve(edit games, image.island)
  if image.is_negated { games.negative(value) } else { value }
}

simd fn Explorer.solve<n>(edit self, edit games: Games, island: Moves<n>) -> Value {
  value = if island.count() >= @sizes.in_search and @idle_link(edit games, island) is some(move) {
    @sum_of(edit games, @graph.struck(island, move))
  } else if island.count() <= @sizes.when_needed {
    @try_every_move(edit games, island)
  } else {
    @guess_and_check(edit games, island)
  }

  @values.put(island, value)
  value
}

// Returns the value of a position that may be several islands.
inline fn Explorer.scattered_value<n>(edit self, edit games: Games, position: Moves<n>) -> Value {
  @values.get(position) else @solve_scattered(edit games, position)
}

simd fn Explorer.solve_scattered<n>(edit self, edit games: Games, position: Moves<n>) -> Value {
  value = @sum_of(edit games, Remains.of(position))
  @values.put(position, value)
  value
}

inline fn Explorer.candidates<n>(self, island: Moves<n>, player: Player) -> Moves<n> {
  @rivals.worth_trying(island, player).within(@graph.moves_of(player))
}

// Looks for a move that can be struck out, so that a small part of the island falls off. The island
// is worth at least as much to the move's player as it is without the move, and at most as much as
// it would be if the move and its rival didn't overlap. Those are the same if the move adds nothing
// to the part.
simd fn Explorer.idle_link<n>(edit self, edit games: Games, island: Moves<n>) -> Int? {
  linked = @rivals.linked(island)
  limit = min(island.count() / 2, 16)
  for player in Player.all {
    own = linked.within(@graph.moves_of(player))
    for move in own.listed() {
      for hook in @graph.overlapping(move).within(own).without(only<n>(move)).listed() {
        part = @graph.hanging(island, move, hook, limit) else continue
        if part.count() < 3 { continue }
        whole = @value_of(edit games, part)
        if whole == @scattered_value(edit games, part.without(only<n>(move))) { return move }
      }
    }
  }

  none
}

inline fn Explorer.try_every_move<n>(edit self, edit games: Games, island: Moves<n>) -> Value {
  var options = games.no_options()
  for player in Player.all {
    @candidates(island, player).each(move => {
      option = @sum_of(edit games, @graph.after(island, move))
      games.offer(edit options, player, option)
    })
  }

  games.reduce(options)
}

// The guess is the value of the game in which only some of the moves are allowed. Giving a player
// one more option changes nothing unless it's at least as good for them as the game itself. So once
// no move that's left out is that good, the guess is the value.
fn Explorer.guess_and_check<n>(edit self, edit games: Games, island: Moves<n>) -> Value {
  var options = games.no_options(), left_out = List<(Player, Child<n>)>()
  for player in Player.all {
    var children = @children_of(edit games, island, player)
    if @best_of(edit games, children, player) is some(best) {
      option = @child_value(edit games, children.remove(best))
      games.offer(edit options, player, option)
    }

    for child in children { left_out.push((player, child)) }
  }

  left_out.sort_by(((_, child)) => -child.promise)
  var guess = games.reduce(options), at = 0, passed = 0
  while passed < left_out.size {
    at %= left_out.size
    (player, child) = left_out[at]
    against = games.negative(guess)
    if @child_floor(edit games, child, against, player, 0) < 0 {
      (at, passed) = (at + 1, passed + 1)
    } else {
      _ = left_out.remove(at)
      option = @child_value(edit games, child)
      games.offer(edit options, player, option)
      (guess, passed) = (games.reduce(options), 0)
    }
  }

  guess
}

// Returns what each of the player's moves leaves, with the most promising first.
simd fn Explorer.children_of<n>(
  edit self,
  edit games: Games,
  island: Moves<n>,
  player: Player,
) -> List<Child<n>> {
  var children = List<Child<n>>()
  @candidates(island, player).each(move => {
    child = @child_of(edit games, @graph.after(island, move), zero)
    children.push(Child { ..child, promise: i32(@graph.gain(island, player, move)) })
  })

  children.sort_by(child => -child.promise)
  children
}

// Finds the child with the highest floor, which is nearly always one of the canonical options.
fn Explorer.best_of<n>(edit self, edit games: Games, children: [Child<n>], player: Player) -> Int? {
  first = try children.first()
  var best = 0, floor = @exact_floor(edit games, first, player)
  for at in 1..children.size {
    loop {
      bound = @child_floor(edit games, children[at], zero, player, floor + 1)
      if bound <= floor { break }
      (best, floor) = (at, bound)
    }
  }

  best
}

fn Explorer.exact_floor<n>(edit self, edit games: Games, child: Child<n>, player: Player) -> Int {
  var bound = @child_floor(edit games, child, zero, player, 0)
  is_rising = bound >= 0
  loop {
    next = @child_floor(edit games, child, zero, player, bound + Int(is_rising))
    if is_rising and next <= bound or not is_rising and next >= bound { return bound }
    bound = next
  }
}

fn Explorer.child_value<n>(edit self, edit games: Games, child: Child<n>) -> Value {
  if child.island.is_empty() { return child.loose }
  value = @value_of(edit games, child.island)
  total = games.sum(value, child.loose)
  if child.is_negated { games.negative(total) } else { total }
}

// Solves all of the islands that remain but the largest, and adds them to `loose`.
inline fn Explorer.child_of<n>(
  edit self,
  edit games: Games,
  parts: Remains<n>,
  loose: Value,
) -> Child<n> {
  var remains = @graph.keeping(parts, @rivals.thinned(parts.moves))
  var total = loose
  var largest = no_moves<n>()
  while not remains.moves.is_empty() {
    var island = @graph.take_island(edit remains)
    if island.count() > largest.count() { swap(edit island, edit largest) }
    if not island.is_empty() {
      value = @value_of(edit games, island)
      total = games.sum(total, value)
    }
  }

  if largest.is_empty() { return Child { island: largest, loose: total } }
  Image { island, is_negated } = @mirrors.standard(largest)
  value = @values.get(island) else {
    if island.count() > @sizes.in_search {
      return Child {
        island,
        loose: if is_negated { games.negative(total) } else { total },
        is_negated,
      }
    }

    @solve(edit games, island)
  }

  upright = if is_negated { games.negative(value) } else { value }
  Child { island: no_moves<n>(), loose: games.sum(total, upright) }
}
