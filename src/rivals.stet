// Finds the moves that needn't be tried, because a rival that overlaps them is plainly as good.
//
// A rival is as good if it costs its player no move that the other doesn't, and their opponent
// every move that the other does. If it also stays legal for as long as the other does, the other
// can be struck out of the game, which often breaks the island up.
import ./conflicts { Conflicts }
import ./moves { Moves, no_moves, only }
import ./tiles { Player }

// It applies to a position that has both moves of its pair and none of its obstacles, and then
// marks one of the pair or both.
data Pattern<n> { obstacles: Moves<n>, pair: Moves<n>, marked: Moves<n> }

// A set of moves in each of four lanes, word by word.
data Lanes<n> { words: [[u64; 4]; n] }

// Four patterns, laid out to be tested at once.
data Block<n> { obstacles: Lanes<n>, pairs: Lanes<n>, marks: Lanes<n> }

// Two moves that are alike outdo each other. So the moves that lose to one with a lower number are
// marked first, and the others only among the moves that are left.
data Rounds<n> { first: List<Block<n>>, second: List<Block<n>> }

pub type Rivals<n> { for_now: [Rounds<n>; 2], for_good: Rounds<n>, links: List<Block<n>> }

pub simd fn Rivals.of<n>(graph: Conflicts<n>) -> Rivals<n> {
  var links = List<Pattern<n>>()
  each_pair(graph, Player.all, (first, second, _) => {
    pair = only<n>(first).plus(only<n>(second))
    obstacles = graph.overlapping(first).within(graph.overlapping(second)).without(pair)
    if first < second { links.push(Pattern { obstacles, pair, marked: pair }) }
  })

  Rivals {
    for_now: [rounds(graph, [Player.left], false), rounds(graph, [Player.right], false)],
    for_good: rounds(graph, Player.all, true),
    links: blocks(links),
  }
}

// Visits each two moves of one player that overlap, in both orders, with all of that player's
// moves.
inline fn each_pair<n>(graph: Conflicts<n>, players: [Player], visit: fn(Int, Int, Moves<n>)) {
  for player in players {
    own = graph.moves_of(player)
    own.each(first => {
      graph.overlapping(first)
        .within(own)
        .without(only<n>(first))
        .each(second => visit(first, second, own))
    })
  }
}

fn rounds<n>(graph: Conflicts<n>, players: [Player], is_for_good: Bool) -> Rounds<n> {
  var first = List<Pattern<n>>(), second = List<Pattern<n>>()
  each_pair(graph, players, (winner, loser, own) => {
    (lost, instead) = (graph.overlapping(winner), graph.overlapping(loser))
    extra = if is_for_good { lost.without(instead) } else { lost.without(instead).within(own) }
    pattern = Pattern {
      obstacles: extra.plus(instead.without(lost).without(own)),
      pair: only<n>(winner).plus(only<n>(loser)),
      marked: only<n>(loser),
    }

    if winner < loser { first.push(pattern) } else { second.push(pattern) }
  })

  Rounds { first: blocks(first), second: blocks(second) }
}

// Tiles that lie many ways have thousands of patterns, so only the likeliest are worth testing.
const max_patterns = 64

fn blocks<n>(take patterns: List<Pattern<n>>) -> List<Block<n>> {
  if patterns.size > max_patterns {
    patterns.sort_by(pattern => pattern.obstacles.count())
    patterns.truncate(max_patterns)
  }

  nothing = Lanes { words: [[u64(0); 4]; n] }
  var blocks = List.filled(patterns.size.ceil_div(4), Block {
    obstacles: nothing,
    pairs: nothing,
    marks: nothing,
  })

  for at, pattern in patterns {
    edit block = blocks[at / 4]
    for word in 0..n {
      block.obstacles.words[word][at % 4] = pattern.obstacles.words[word]
      block.pairs.words[word][at % 4] = pattern.pair.words[word]
      block.marks.words[word][at % 4] = pattern.marked.words[word]
    }
  }

  blocks
}

// Returns the position without some of the player's moves, each of which has a rival that's as
// good.
pub inline fn Rivals.worth_trying<n>(self, position: Moves<n>, player: Player) -> Moves<n> {
  kept = position.without(marked(@for_now[Int(player)].first, position, position))
  kept.without(marked(@for_now[Int(player)].second, position, kept))
}

// Returns a position with the same value, and perhaps fewer moves.
pub inline fn Rivals.thinned<n>(self, position: Moves<n>) -> Moves<n> {
  kept = position.without(marked(@for_good.first, position, position))
  kept.without(marked(@for_good.second, kept, kept))
}

// Returns moves that overlap a rival where no third move does, as in a corridor.
pub inline fn Rivals.linked<n>(self, position: Moves<n>) -> Moves<n> {
  marked(@links, position, position)
}

// A pair only counts if both of its moves are among the entrants.
inline fn marked<n>(blocks: [Block<n>], position: Moves<n>, entrants: Moves<n>) -> Moves<n> {
  var marks = [[u64(0); 4]; n]
  for block in blocks {
    var hindrances = [u64(0); 4]
    for word in 0..n {
      (present, absent) = (position.words[word], ~entrants.words[word])
      for k in 0..4 {
        hindrances[k] |= (block.obstacles.words[word][k] & present)
          | (block.pairs.words[word][k] & absent)
      }
    }

    for word in 0..n {
      for k in 0..4 {
        marks[word][k] |= block.marks.words[word][k]
          & (if hindrances[k] == 0 { u64.max_value() } else { 0 })
      }
    }
  }

  var all = no_moves<n>()
  for word in 0..n {
    for k in 0..4 { all.words[word] |= marks[word][k] }
  }

  all
}
