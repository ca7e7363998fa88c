// Adds up a board's islands, to find who wins and by which moves.
import ./forms { Value }
import ./games { Games }
import ./grid { Grid, Island }
import ./leads { Lead }
import ./ranking { Ranking, Site }
import ./solver { Solver }
import ./study { Study }
import ./sums
import ./theory { at_most }
import ./thermographs { Heat }
import ./tiles { Player, Rules, Square }
import ./winner { Search }

pub table Outcome | sentence: Str {
  left            | "Left wins, whoever moves first."
  right           | "Right wins, whoever moves first."
  first           | "Whoever moves first wins."
  second          | "Whoever moves first loses."
}

// Left wins by moving second if the total is at least zero, and Right does if it's at most zero.
table outcome_of(is_at_least_zero: Bool, is_at_most_zero: Bool) -> Outcome {
  true  | false => :left
  false | true  => :right
  false | false => :first
  true  | true  => :second
}

// The squares of the whole board that a tile covers.
pub data Move { player: Player, squares: List<Square> }

// A move wins if the player who makes it then wins the whole board.
pub data Finding { island: Island, value: Value, winning_moves: List<Move> }

// How many of each player's best moves are wanted.
pub type MoveCount = Int where 0 <= it <= 1_000_000

// There's a heat for each island, and a ranking for each player unless no moves were wanted.
pub data Advice { heats: List<Heat>, rankings: List<Ranking> }

// The board is worth the sum of the values in `total`.
pub data Analysis {
  findings: List<Finding>,
  total: List<Value>,
  outcome: Outcome,
  advice: Advice?,
  positions_solved: Int,  // the entries in the tables of all four ways of solving
}

// The total is left as several terms once adding an island takes more than `effort` comparisons.
pub fn analyze(
  edit solver: Solver,
  board: Grid,
  effort: Int,
  advised: MoveCount? = none,
) -> Analysis {
  // Islands of the same shape have the same value and the same winning moves.
  islands = board.islands(solver.rules)
  var studies = List<Study>(), by_shape = Map<Grid, Int>()
  sites = islands.map(island => {
    shape = by_shape.get_or_insert(island.grid, studies.size)
    if shape == studies.size { studies.push(Study.of(edit solver, island.grid)) }
    Site { corner: island.corner, shape }
  })

  var judge = Judge.new(edit solver.games, sites.map(site => studies[site.shape].value), effort)
  var winning = List<List<Int>>()
  for edit study in studies { winning.push(judge.winning_moves(edit solver, edit study)) }

  var findings = List<Finding>()
  for i, island in take islands {
    shape = sites[i].shape
    findings.push(Finding.of(island, studies[shape], winning[shape], solver.rules))
  }

  // This comes last, so that the forms that it stores can't change how any others are written.
  advice = advised.map(count => {
    heats = thermographs.heats(solver.games.forms, judge.values)
    if count == 0 { return Advice { heats, rankings: [] } }
    Advice { heats, rankings: ranking.best_moves(edit solver, edit studies, winning, sites, count) }
  })

  positions_solved = solver.positions_solved() + studies.sum(study => study.positions_solved())
  Analysis { findings, total: judge.total, outcome: judge.outcome, advice, positions_solved }
}

// `winning` has the numbers of the study's winning moves.
fn Finding.of(take island: Island, study: Study, winning: [Int], rules: Rules) -> Finding {
  winning_moves = winning.map(move => {
    placement = study.placements[move]
    Move { player: placement.player, squares: placement.squares(rules, island.corner) }
  })

  Finding { island, value: study.value, winning_moves }
}

table wins_moving_first(player: Player, outcome: Outcome) -> Bool {
  :left  | :left or :first  => true
  :right | :right or :first => true
  _      | _                => false
}

// What's known of the whole board, by which a move in one island is judged.
type Judge {
  values: List<Value>,
  effort: Int,
  total: List<Value>,
  lead: Lead,
  outcome: Outcome,
  search: Search,
}

fn Judge.new(edit games: Games, take values: List<Value>, effort: Int) -> Judge {
  // The total is the islands' sum, and a player wins by moving first just when it says that they
  // do.
  spec whole = sums.worth(old games.forms.games, old values)
  claim if succeeds and sums.can_add(old games, values) {
    sums.add_up_to(games, result.total, whole)
      and (result.outcome is :left | :first) == not at_most(whole, theory.number(0))
      and (result.outcome is :right | :first) == not at_most(theory.number(0), whole)
  }

  // The bounds that moves are judged by are true of that sum.
  claim if succeeds and sums.can_add(old games, values) {
    result.lead.floor <= whole.floor and whole.ceiling <= result.lead.ceiling
  }

  // In a close game, each extra term slows the search. With a wide lead, they're only for show.
  lead = Lead.of(games.forms, values)
  total = sums.add_up(edit games, values, effort, may_hurry: lead.is_wide())
  var search = Search.new()
  spec (known, islands) = (games.forms.games, sums.worth(old games.forms.games, values))
  proof theory.same_winner(sums.worth(known, total), islands)
  proof theory.against_number(islands, 0)
  proof sums.within_terms(known, total, islands)
  is_at_least_zero =
    lead.floor >= 0 or (lead.ceiling >= 0 and search.is_at_least_zero(edit games, total))
  proof forms.still_known(known, games.forms.games, total)
  is_at_most_zero =
    lead.ceiling <= 0 or (lead.floor <= 0 and search.is_at_most_zero(edit games, total))
  proof forms.still_known(known, games.forms.games, total)
  outcome = outcome_of(is_at_least_zero, is_at_most_zero)
  Judge { values, effort, lead: lead.narrowed(total), total, outcome, search }
}

// Returns the numbers of the moves that win the whole board.
fn Judge.winning_moves(edit self, edit solver: Solver, edit study: Study) -> List<Int> {
  var moves = List<Int>(), others: List<Value>? = none
  for move, placement in copy study.placements {
    if not wins_moving_first(placement.player, @outcome) { continue }
    wins = @by_bounds(edit solver.games, edit study, move)
      else @by_others(edit solver.games, edit study, move, edit others)
      else @by_value(edit solver, edit study, move)
    if wins { moves.push(move) }
  }

  moves
}

// The rest of the board lies between two numbers, which settle most moves. The first is the worse
// for the move's player.
fn Judge.rest_of_board(self, study: Study, move: Int) -> (Value, Value) {
  (least, most) = @lead.numbers_without(study.value)
  if study.placements[move].player is :left { (least, most) } else { (most, least) }
}

fn Judge.by_bounds(self, edit games: Games, edit study: Study, move: Int) -> Bool? {
  (worst, best) = @rest_of_board(study, move)
  player = study.placements[move].player
  edit explorer = study.explorer() else return none
  if not explorer.wins_after(edit games, move, player, best) { return false }
  if explorer.wins_after(edit games, move, player, worst) { true } else { none }
}

// `others` keeps the sum of the other islands, from one move to the next.
fn Judge.by_others(
  self,
  edit games: Games,
  edit study: Study,
  move: Int,
  edit others: List<Value>?,
) -> Bool? {
  // Without this island, a total of two terms may well be one. But that will be slow to add up.
  is_worth_adding = if @total.size == 1 {
    study.is_large()
  } else {
    @total.size == 2 and study.is_huge()
  }

  if not is_worth_adding { return none }

  (player, island) = (study.placements[move].player, study.value)
  edit explorer = study.explorer() else return none
  if others is none {
    var values = copy @values
    _ = values.remove(values.find(island) else panic("the island is on the board"))
    others = sums.add_up(edit games, values, @effort)
  }

  some([other]) = others else return none
  explorer.wins_after(edit games, move, player, other)
}

fn Judge.by_value(edit self, edit solver: Solver, edit study: Study, move: Int) -> Bool {
  remainder = study.option(edit solver, move)
  player = study.placements[move].player
  (worst, best) = @rest_of_board(study, move)
  if remainder.floor_for(player) + best.floor_for(player) < 0 { return false }
  if remainder.floor_for(player) + worst.floor_for(player) >= 0 { return true }

  after = sums.exchanged(edit solver.games, @total, study.value, remainder, @effort)
  match player {
    :left => @search.is_at_least_zero(edit solver.games, after)
    :right => @search.is_at_most_zero(edit solver.games, after)
  }
}
