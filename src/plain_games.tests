// The theory of games, straight from its definitions, for tests to compare with. It knows nothing
// of numbers, bounds or canonical forms. A game is the position of its options in a list.
import random

pub data Node { left: List<Int>, right: List<Int> }

pub type Plain {
  pub readonly nodes: List<Node>,
  known: Map<(Int, Int), Bool>,
  sums: Map<(Int, Int), Int>,
}

pub fn Plain.new() -> Plain { Plain { nodes: [], known: Map(), sums: Map() } }

pub fn Plain.game(edit self, take left: List<Int>, take right: List<Int>) -> Int {
  @nodes.push(Node { left, right })
  @nodes.size - 1
}

pub fn Plain.is_at_most(edit self, a: Int, b: Int) -> Bool {
  if @known.get((a, b)) is some(answer) { return answer }
  (lefts, rights) = (copy @nodes[a].left, copy @nodes[b].right)
  answer =
    not lefts.any(left => @is_at_most(b, left)) and not rights.any(right => @is_at_most(right, a))
  @known[(a, b)] = answer
  answer
}

pub fn Plain.is_equal(edit self, a: Int, b: Int) -> Bool { @is_at_most(a, b) and @is_at_most(b, a) }

// A move in a sum is a move in either of its parts.
pub fn Plain.sum(edit self, a: Int, b: Int) -> Int {
  if @sums.get((a, b)) is some(game) { return game }
  (first, second) = (copy @nodes[a], copy @nodes[b])
  left = first.left.map(option => @sum(option, b)) + second.left.map(option => @sum(a, option))
  right = first.right.map(option => @sum(option, b)) + second.right.map(option => @sum(a, option))
  game = @game(left, right)
  @sums[(a, b)] = game
  game
}

// The same games, with the players' roles swapped in all of them.
pub fn Plain.swapped(self) -> Plain {
  Plain { ..Plain.new(), nodes: @nodes.map(node => Node { left: node.right, right: node.left }) }
}

// The number numerator / denominator, by Conway's construction.
pub fn Plain.number(edit self, numerator: Int, denominator: Int) -> Int {
  if denominator > 1 {
    if numerator % 2 == 0 { return @number(numerator / 2, denominator / 2) }
    below = @number(numerator - 1, denominator)
    above = @number(numerator + 1, denominator)
    return @game([below], [above])
  }

  if numerator == 0 { return @game([], []) }
  nearer = @number(numerator - numerator.sign(), 1)
  if numerator > 0 { @game([nearer], []) } else { @game([], [nearer]) }
}

// Says whether none of the game's own options is dominated or reversible.
pub fn Plain.is_simplest(edit self, game: Int) -> Bool {
  Node { left, right } = copy @nodes[game]
  for a in left {
    if left.count(b => @is_at_most(a, b)) > 1 { return false }
    answers = copy @nodes[a].right
    if answers.any(answer => @is_at_most(answer, game)) { return false }
  }

  for a in right {
    if right.count(b => @is_at_most(b, a)) > 1 { return false }
    answers = copy @nodes[a].left
    if answers.any(answer => @is_at_most(game, answer)) { return false }
  }

  true
}

// Makes games whose options are drawn from the earlier ones.
pub fn Plain.random(seed: u64, count: Int) -> Plain {
  var plain = Plain.new(), rng = random.new(seed)
  _ = plain.game([], [])
  for made in 1..count {
    left = List.filled_by(rng.below(4), _ => rng.below(made))
    right = List.filled_by(rng.below(4), _ => rng.below(made))
    _ = plain.game(left, right)
  }

  plain
}
