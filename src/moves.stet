// A set of an island's moves, as a bitboard with one bit for each move.
import ./memo { Hashed }

// It holds the moves that are numbered below 64 * n.
pub data Moves<n> { words: [u64; n] }

pub Moves<n> is Hashed {
  fn hash(self) -> u64 {
    var hash: u64 = 0
    for k in 0..n { hash = memo.hash(hash ^ @words[k]) }
    hash
  }

  fn is_vacant(self) -> Bool { @is_empty() }
}

pub inline fn no_moves<n>() -> Moves<n> { Moves { words: [u64(0); n] } }

pub inline fn only<n>(move: Int) -> Moves<n> {
  require 0 <= move < 64 * n

  var words = [u64(0); n]
  for k in 0..n { words[k] = u64(Int(move >> 6 == k)) << (move & 63) }
  Moves { words }
}

pub inline fn Moves.is_empty<n>(self) -> Bool {
  var any: u64 = 0
  for k in 0..n { any |= @words[k] }
  any == 0
}

pub inline fn Moves.count<n>(self) -> Int {
  var count = 0
  for k in 0..n { count += @words[k].count_ones() }
  count
}

pub inline fn Moves.within<n>(self, other: Moves<n>) -> Moves<n> {
  var words = @words
  for k in 0..n { words[k] &= other.words[k] }
  Moves { words }
}

pub inline fn Moves.plus<n>(self, other: Moves<n>) -> Moves<n> {
  var words = @words
  for k in 0..n { words[k] |= other.words[k] }
  Moves { words }
}

pub inline fn Moves.without<n>(self, other: Moves<n>) -> Moves<n> {
  var words = @words
  for k in 0..n { words[k] &= ~other.words[k] }
  Moves { words }
}

pub inline fn Moves.meets<n>(self, other: Moves<n>) -> Bool { not @within(other).is_empty() }

// Puts all sets in one order.
pub inline fn Moves.is_before<n>(self, other: Moves<n>) -> Bool {
  var is_before = false
  for k in 0..n {
    is_before = (@words[k] < other.words[k]) | ((@words[k] == other.words[k]) & is_before)
  }

  is_before
}

// Returns the move with the lowest number, or 64 * n if there's none.
pub inline fn Moves.first<n>(self) -> Int {
  for k in 0..n - 1 {
    if @words[k] != 0 { return 64 * k + @words[k].trailing_zeros() }
  }

  64 * (n - 1) + @words[n - 1].trailing_zeros()
}

// Returns all but the first.
pub inline fn Moves.rest<n>(self) -> Moves<n> {
  var words = @words, borrow: u64 = 1
  for k in 0..n {
    words[k] &= @words[k] -% borrow
    borrow &= u64(Int(@words[k] == 0))
  }

  Moves { words }
}

pub inline fn Moves.each<n, E>(self, visit: fn(Int) fails E) {
  var remaining = self
  while not remaining.is_empty() {
    visit(remaining.first())
    remaining = remaining.rest()
  }
}

// Goes through the moves, for a loop that may end early.
pub data Listed<n> { remaining: Moves<n> }

pub inline fn Moves.listed<n>(self) -> Listed<n> { Listed { remaining: self } }

pub Listed<n> is Iterator {
  inline fn next(edit self) -> Int? {
    if @remaining.is_empty() { return none }
    move = @remaining.first()
    @remaining = @remaining.rest()
    move
  }
}
