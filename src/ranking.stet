// Finds each player's best moves on the whole board.
import ./dyadic { Dyadic }
import ./scores { Scorer }
import ./shortlist { Entry, Shortlist }
import ./solver { Solver }
import ./study { Study }
import ./tiles { Player, Rules, Square }

// Where an island is, and which of the studies is of its shape.
pub data Site { corner: Square, shape: Int }

// Islands are numbered from 0, and the score is counted for Left.
pub data Pick { island: Int, squares: List<Square>, score: Dyadic, wins: Bool }

// Some of a player's `legal` moves, with the best first.
pub data Ranking { player: Player, picks: List<Pick>, legal: Int }

// Returns each player's best `count` moves. `winning` has each study's winning moves, by number.
pub fn best_moves(
  edit solver: Solver,
  edit studies: [Study],
  winning: [List<Int>],
  sites: [Site],
  count: Size,
) -> List<Ranking> {
  var scorer = Scorer.new(edit solver.games, sites.map(site => studies[site.shape].value))
  Player.all.map(player => {
    // A winning move ranks above any other, so the others are only scored if there's room left.
    var picks = List<Pick>(), legal = 0
    for wins in [true, false] {
      moves = List.filled_by(studies.size, shape => {
        moves_in(studies[shape], winning[shape], solver.rules, player, wins)
      })

      candidates = on_board(sites, moves)
      legal += candidates.size
      if picks.size == count { continue }
      for entry in best_of(edit solver, edit studies, edit scorer, candidates, count - picks.size) {
        Candidate { island, shape, move } = candidates[entry.number]
        squares = studies[shape].placements[move].squares(solver.rules, sites[island].corner)
        picks.push(Pick { island, squares, score: player.own(entry.score), wins })
      }
    }

    Ranking { player, picks, legal }
  })
}

// Returns the player's moves that win, or else those that lose, in the order of their squares. No
// two cover the same ones, since the rules list no tile twice.
fn moves_in(study: Study, winning: [Int], rules: Rules, player: Player, wins: Bool) -> List<Int> {
  winners = Set.of(winning)
  var moves = List<Int>()
  for move, placement in study.placements {
    if placement.player == player and winners.has(move) == wins { moves.push(move) }
  }

  moves.sort_by(move => study.placements[move].squares(rules))
  moves
}

data Candidate { island: Int, shape: Int, move: Int }

// Lists each shape's moves for every island that has it, in the order that breaks ties.
fn on_board(sites: [Site], moves: [List<Int>]) -> List<Candidate> {
  var candidates = List<Candidate>()
  for island, site in sites {
    for move in moves[site.shape] {
      candidates.push(Candidate { island, shape: site.shape, move })
    }
  }

  candidates
}

// Each entry's number is the place of its candidate.
fn best_of(
  edit solver: Solver,
  edit studies: [Study],
  edit scorer: Scorer,
  candidates: [Candidate],
  count: Size,
) -> List<Entry> {
  // A move scores the same in each island of one shape. What's wanted only rises, so one that has
  // fallen short always will.
  var best = Shortlist.new(count), scored = Map<(Int, Int), Dyadic?>()
  for number, Candidate { shape, move, .. } in candidates {
    wanted = best.wanted() else scores.lowest
    found = scored.get_or_insert_by((shape, move), () => {
      scorer.score(edit solver, edit studies[shape], move, wanted)
    })

    if found is some(score) { best.offer(Entry { number, score }) }
  }

  best.ranked()
}
