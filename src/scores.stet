// Finds a move's score, which is the stop of the whole board that it leaves.
//
// That board is taken as two games side by side, whose sum is never worked out. Its stop is found
// by asking whether it reaches one number after another. Here a score is counted for the player who
// moves, so that more is always better.
import ./dyadic { Dyadic }
import ./explorer { floor_of_pair }
import ./forms { Value }
import ./games { Games }
import ./rough { Rough }
import ./solver { Solver }
import ./study { Study }

// No score is lower.
pub const lowest = -dyadic.max_units

// All of its values are rough.
pub type Scorer {
  rough: Rough,
  islands: List<Value>,
  total: Value,
  others: Map<Value, Value>,  // the total without an island of each value
}

pub fn Scorer.new(edit games: Games, values: [Value]) -> Scorer {
  var rough = Rough.new()

  // As in `sums.add_up`, this order puts games that may cancel together.
  islands = values.map(value => rough.value(edit games, value)).sorted_by(value => value.form)
  total = rough.total(edit games, islands)
  Scorer { rough, islands, total, others: Map() }
}

// Returns the score of a move in one of the board's islands, or none if it's less than `wanted`.
// That's often far quicker to show.
pub fn Scorer.score(
  edit self,
  edit solver: Solver,
  edit study: Study,
  move: Int,
  wanted: Int,
) -> Dyadic? {
  // No move does better than the board's own stop.
  player = study.placements[move].player
  range = Range { low: lowest, high: @total.ceiling_for(player).floor_div(2) }
  if range.high < wanted { return none }

  island = @rough.value(edit solver.games, study.value)

  // A search wouldn't notice a stop that's too fine, so a game that's long enough to have one is
  // scored by its options' values, which would be refused.
  if study.is_large() and study.is_short and edit study.explorer() is some(explorer) {
    others = @without(edit solver.games, island)
    return range.settled(wanted, goal => {
      explorer.floor_after(edit solver.games, move, player, others, goal)
    })
  }

  exact = study.option(edit solver, move)
  option = @rough.value(edit solver.games, exact)
  (first, second) = if study.is_large() {
    (@without(edit solver.games, island), option)
  } else {
    minus_island = solver.games.negative(island)
    (@total, @rough.total(edit solver.games, [minus_island, option]))
  }

  range.settled(wanted, goal => floor_of_pair(edit solver.games, first, second, player, goal))
}

// A large island is slow to subtract, so the others are added up again.
fn Scorer.without(edit self, edit games: Games, island: Value) -> Value {
  if @others.get(island) is some(known) { return known }
  var rest = copy @islands
  _ = rest.remove(rest.find(island) else panic("the island is on the board"))
  others = @rough.total(edit games, rest)
  @others[island] = others
  others
}

// What's known of a score. It includes both ends.
data Range { low: Dyadic, high: Dyadic }

// `bound_for` is given a goal for the player's floor, and answers as `AnyExplorer.floor_after`
// does.
fn Range.settled<E>(self, wanted: Int, bound_for: fn(Int) -> Int fails E) -> Dyadic? {
  var range = self
  while range.low < range.high and wanted <= range.high {
    score = range.next_guess(wanted)
    range = range.narrowed(score, bound_for(floor_at(score)))
  }

  if wanted <= range.high { range.high } else { none }
}

// The lowest floor that has this stop.
fn floor_at(score: Int) -> Int { 2 * score - 1 }

// A score nearly always has a small denominator, so the simple numbers are tried first.
fn Range.next_guess(self, wanted: Int) -> Dyadic {
  require @low < @high, wanted <= @high

  // Either answer narrows the range.
  claim @low < result <= @high

  if wanted > @low { return wanted }
  if @high - @low > 2 * dyadic.one { return ((@low + @high) / 2).round_up(dyadic.one) }
  max(dyadic.simplest(@low, @high), @low + 1)
}

fn Range.narrowed(self, guess: Dyadic, bound: Int) -> Range {
  require @low < guess <= @high

  // A true bound never loses the stop, and settles on which side of the guess it is.
  claim every floor: Int {
    if @has_stop_of(floor)
        and (floor_at(guess) <= bound <= floor or floor <= bound < floor_at(guess)) {
      result.has_stop_of(floor)
    }
  }

  claim (result.low >= guess and result.high == @high)
    or (result.high < guess and result.low == @low)

  stop = bound.ceil_div(2)
  if stop >= guess { Range { ..self, low: stop } } else { Range { ..self, high: stop } }
}

spec fn Range.has_stop_of(self, floor: Int) -> Bool { 2 * @low - 1 <= floor <= 2 * @high }
