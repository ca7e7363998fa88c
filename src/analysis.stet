// Solves a whole board: what each island is worth, who wins, by which moves, and any advice.
import ./forms { Value }
import ./grid { Grid, Island }
import ./judge { Judge, Outcome }
import ./ranking { Ranking, Site }
import ./solver { Solver }
import ./study { Study }
import ./thermographs { Heat }
import ./tiles { Player, Rules, Square }

// The squares of the whole board that a tile covers.
pub data Move { player: Player, squares: List<Square> }

// A move wins if the player who makes it then wins the whole board.
pub data Finding { island: Island, value: Value, winning_moves: List<Move> }

// How many of each player's best moves are wanted.
pub type MoveCount = Int where 0 <= it <= 1_000_000

// There's a heat for each island, and a ranking for each player unless no moves were wanted.
pub data Advice { heats: List<Heat>, rankings: List<Ranking> }

// The board is worth the sum of the values in `total`.
pub data Analysis {
  findings: List<Finding>,
  total: List<Value>,
  outcome: Outcome,
  advice: Advice?,
  positions_solved: Int,  // the entries in the tables of all four ways of solving
}

// The total is left as several terms once adding an island takes more than `effort` comparisons.
pub fn analyze(
  edit solver: Solver,
  board: Grid,
  effort: Int,
  advised: MoveCount? = none,
) -> Analysis {
  // Islands of the same shape have the same value and the same winning moves.
  islands = board.islands(solver.rules)
  var studies = List<Study>(), by_shape = Map<Grid, Int>()
  sites = islands.map(island => {
    shape = by_shape.get_or_insert(island.grid, studies.size)
    if shape == studies.size { studies.push(Study.of(edit solver, island.grid)) }
    Site { corner: island.corner, shape }
  })

  var judge = Judge.new(edit solver.games, sites.map(site => studies[site.shape].value), effort)
  var winning = List<List<Int>>()
  for edit study in studies { winning.push(judge.winning_moves(edit solver, edit study)) }

  var findings = List<Finding>()
  for i, island in take islands {
    shape = sites[i].shape
    findings.push(Finding.of(island, studies[shape], winning[shape], solver.rules))
  }

  // This comes last, so that the forms that it stores can't change how any others are written.
  advice = advised.map(count => {
    heats = thermographs.heats(solver.games.forms, judge.values)
    if count == 0 { return Advice { heats, rankings: [] } }
    Advice { heats, rankings: ranking.best_moves(edit solver, edit studies, winning, sites, count) }
  })

  positions_solved = solver.positions_solved() + studies.sum(study => study.positions_solved())
  Analysis { findings, total: judge.total, outcome: judge.outcome, advice, positions_solved }
}

// `winning` has the numbers of the study's winning moves.
fn Finding.of(take island: Island, study: Study, winning: [Int], rules: Rules) -> Finding {
  winning_moves = winning.map(move => {
    placement = study.placements[move]
    Move { player: placement.player, squares: placement.squares(rules, island.corner) }
  })

  Finding { island, value: study.value, winning_moves }
}
