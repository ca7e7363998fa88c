// Adds up a board's islands, to find who wins and by which moves.
//
// A move is judged in the cheapest way that settles it. The rest of the board lies between two
// numbers, and most moves win beside both or lose beside both. In a large island that was solved by
// search, the others are searched beside the rest's exact value. Any that remain are put in the
// total, in their island's place.
import ./forms { Value }
import ./games { Games }
import ./leads { Lead }
import ./solver { Solver }
import ./study { Study, many_moves }
import ./sums
import ./theory { at_most }
import ./tiles { Player }
import ./winner { Search }

pub table Outcome | sentence: Str {
  left            | "Left wins, whoever moves first."
  right           | "Right wins, whoever moves first."
  first           | "Whoever moves first wins."
  second          | "Whoever moves first loses."
}

// Left wins by moving second if the total is at least zero, and Right does if it's at most zero.
table outcome_of(is_at_least_zero: Bool, is_at_most_zero: Bool) -> Outcome {
  true  | false => :left
  false | true  => :right
  false | false => :first
  true  | true  => :second
}

table wins_moving_first(player: Player, outcome: Outcome) -> Bool {
  :left  | :left or :first  => true
  :right | :right or :first => true
  _      | _                => false
}

// What's known of the whole board, by which a move in one island is judged.
pub type Judge {
  pub readonly values: List<Value>,  // by island
  pub readonly total: List<Value>,
  pub readonly outcome: Outcome,
  effort: Int,
  lead: Lead,
  search: Search,
}

pub fn Judge.new(edit games: Games, take values: List<Value>, effort: Int) -> Judge {
  // The total is the islands' sum, and a player wins by moving first just when it says that they
  // do.
  spec whole = sums.worth(old games.forms.games, old values)
  claim if succeeds and sums.can_add(old games, values) {
    sums.add_up_to(games, result.total, whole)
      and (result.outcome is :left | :first) == not at_most(whole, theory.number(0))
      and (result.outcome is :right | :first) == not at_most(theory.number(0), whole)
  }

  // The bounds that moves are judged by are true of that sum.
  claim if succeeds and sums.can_add(old games, values) {
    result.lead.floor <= whole.floor and whole.ceiling <= result.lead.ceiling
  }

  // In a close game, each extra term slows the search. With a wide lead, they're only for show.
  lead = Lead.of(games.forms, values)
  total = sums.add_up(edit games, values, effort, may_hurry: lead.is_wide())
  var search = Search.new()
  spec (known, islands) = (games.forms.games, sums.worth(old games.forms.games, values))
  proof theory.same_winner(sums.worth(known, total), islands)
  proof theory.against_number(islands, 0)
  proof sums.within_terms(known, total, islands)
  is_at_least_zero =
    lead.floor >= 0 or (lead.ceiling >= 0 and search.is_at_least_zero(edit games, total))
  proof forms.still_known(known, games.forms.games, total)
  is_at_most_zero =
    lead.ceiling <= 0 or (lead.floor <= 0 and search.is_at_most_zero(edit games, total))
  proof forms.still_known(known, games.forms.games, total)
  outcome = outcome_of(is_at_least_zero, is_at_most_zero)
  Judge { values, effort, lead: lead.narrowed(total), total, outcome, search }
}

// Returns the numbers of the island's moves that win the whole board.
pub fn Judge.winning_moves(edit self, edit solver: Solver, edit study: Study) -> List<Int> {
  var moves = List<Int>(), rest = @rest_beside(study)
  for move, placement in copy study.placements {
    if not wins_moving_first(placement.player, @outcome) { continue }
    wins = @by_search(edit solver.games, edit study, move, edit rest)
      else @by_value(edit solver, edit study, move, rest)
    if wins { moves.push(move) }
  }

  moves
}

// Returns none if the move can't be judged without the value of what it leaves.
fn Judge.by_search(
  self,
  edit games: Games,
  edit study: Study,
  move: Int,
  edit rest: Rest,
) -> Bool? {
  player = study.placements[move].player
  edit explorer = study.explorer() else return none
  bounded = rest.by_bounds(player, number => explorer.wins_after(edit games, move, player, number))
  if bounded is some(wins) { return wins }

  others = try rest.value(edit games, @values, @effort)
  explorer.wins_after(edit games, move, player, others)
}

fn Judge.by_value(
  edit self,
  edit solver: Solver,
  edit study: Study,
  move: Int,
  rest: Rest,
) -> Bool {
  player = study.placements[move].player
  option = study.option(edit solver, move)
  bounded = rest.by_bounds(player, number => option.shifted(number.ceiling).floor_for(player) >= 0)
  if bounded is some(wins) { return wins }

  after = sums.exchanged(edit solver.games, @total, study.value, option, @effort)
  match player {
    :left => @search.is_at_least_zero(edit solver.games, after)
    :right => @search.is_at_most_zero(edit solver.games, after)
  }
}

// The board without one island. It's worth at least the number `least`, and at most `most`.
type Rest { island: Value, least: Value, most: Value, sum: RestSum }

// The other islands are added up at most once, and only when a move needs their sum.
type RestSum = not_yet_added | added(Value) | too_slow

fn Judge.rest_beside(self, study: Study) -> Rest {
  (least, most) = @lead.numbers_without(study.value)
  sum: RestSum = if is_worth_adding(study, @total.size) { :not_yet_added } else { :too_slow }
  Rest { island: study.value, least, most, sum }
}

// Says whether the other islands are likely to add up to one value sooner than this one's options
// could be solved. A total of more terms is slower to add, so it takes a larger island, and one of
// over two will hardly lose all but one of them. These limits were only found by timing.
fn is_worth_adding(study: Study, terms: Int) -> Bool {
  terms <= 2 and study.placements.size > terms * many_moves
}

// Says whether the player's move wins, if it does the same beside both of the numbers.
inline fn Rest.by_bounds<E>(self, player: Player, wins_beside: fn(Value) -> Bool fails E) -> Bool? {
  (worst, best) = if player is :left { (@least, @most) } else { (@most, @least) }
  if not wins_beside(best) { return false }
  if wins_beside(worst) { true } else { none }
}

// Returns none if it's too slow to add up as one value. `islands` has those of the whole board.
fn Rest.value(edit self, edit games: Games, islands: [Value], effort: Int) -> Value? {
  if @sum is :not_yet_added {
    var others = copy islands
    _ = others.remove(others.find(@island) else panic("the island is on the board"))
    @sum = if sums.add_up(edit games, others, effort) is [only] { :added(only) } else { :too_slow }
  }

  if @sum is :added(value) { value } else { none }
}
