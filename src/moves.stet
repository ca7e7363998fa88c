// A set of an island's moves, as a bitboard with one bit for each move.
import ./memo { Hashed }

// It holds the moves that are numbered below 64 * n.
pub data Moves<n> { words: [u64; n] }

pub spec fn Moves.has<n>(self, move: Int) -> Bool {
  0 <= move < 64 * n and has_bit(@words[move / 64], move % 64)
}

pub Moves<n> is Hashed {
  fn hash(self) -> u64 {
    var hash: u64 = 0
    for k in 0..n { hash = memo.hash(hash ^ @words[k]) }
    hash
  }

  fn is_vacant(self) -> Bool { @is_empty() }
}

pub inline fn no_moves<n>() -> Moves<n> {
  claim every move in 0..64 * n { not result.has(move) }

  Moves { words: [u64(0); n] }
}

pub inline fn only<n>(move: Int) -> Moves<n> {
  require 0 <= move < 64 * n
  claim every other in 0..64 * n { result.has(other) == (other == move) }

  var words = [u64(0); n]
  for k in 0..n { words[k] = u64(Int(move >> 6 == k)) << (move & 63) }
  Moves { words }
}

pub inline fn Moves.is_empty<n>(self) -> Bool {
  claim result == every move in 0..64 * n { not @has(move) }

  var any: u64 = 0
  for k in 0..n { any |= @words[k] }
  any == 0
}

pub inline fn Moves.count<n>(self) -> Int {
  var count = 0
  for k in 0..n { count += @words[k].count_ones() }
  count
}

pub inline fn Moves.within<n>(self, other: Moves<n>) -> Moves<n> {
  claim every move in 0..64 * n { result.has(move) == (@has(move) and other.has(move)) }

  var words = @words
  for k in 0..n { words[k] &= other.words[k] }
  Moves { words }
}

pub inline fn Moves.plus<n>(self, other: Moves<n>) -> Moves<n> {
  claim every move in 0..64 * n { result.has(move) == (@has(move) or other.has(move)) }

  var words = @words
  for k in 0..n { words[k] |= other.words[k] }
  Moves { words }
}

pub inline fn Moves.without<n>(self, other: Moves<n>) -> Moves<n> {
  claim every move in 0..64 * n { result.has(move) == (@has(move) and not other.has(move)) }

  var words = @words
  for k in 0..n { words[k] &= ~other.words[k] }
  Moves { words }
}

pub inline fn Moves.meets<n>(self, other: Moves<n>) -> Bool {
  claim result == any move in 0..64 * n { @has(move) and other.has(move) }

  not @within(other).is_empty()
}

// Puts all sets in one order.
pub inline fn Moves.is_before<n>(self, other: Moves<n>) -> Bool {
  var is_before = false
  for k in 0..n {
    is_before = (@words[k] < other.words[k]) | ((@words[k] == other.words[k]) & is_before)
  }

  is_before
}

// Returns the move with the lowest number, or 64 * n if there's none.
pub inline fn Moves.first<n>(self) -> Int {
  claim result == 64 * n or @has(result)
  claim every move in 0..result { not @has(move) }

  for k in 0..n - 1 {
    if @words[k] != 0 { return 64 * k + @words[k].trailing_zeros() }
  }

  64 * (n - 1) + @words[n - 1].trailing_zeros()
}

// Returns all but the first.
pub inline fn Moves.rest<n>(self) -> Moves<n> {
  claim every move in 0..64 * n { result.has(move) == (@has(move) and move != @first()) }

  var words = @words, borrow: u64 = 1
  for k in 0..n {
    words[k] &= @words[k] -% borrow
    borrow &= u64(Int(@words[k] == 0))
  }

  prove every move in 0..64 * n {
    Moves { words }.has(move) == (@has(move) and move != @first())
  } by {
    lowest_bit(@words[move / 64])
    lowest_bit(@words[0])
  }

  Moves { words }
}

proof fn lowest_bit(word: u64) {
  claim every k in 0..64 {
    has_bit(word & (word -% 1), k) == (has_bit(word, k) and k > word.trailing_zeros())
  } by bits

  claim every k in 0..64 {
    if has_bit(word, k) { k >= word.trailing_zeros() }
  } by bits

  claim word == 0 or has_bit(word, word.trailing_zeros()) by bits
}

pub inline fn Moves.each<n, E>(self, visit: fn(Int) fails E) {
  var remaining = self
  while not remaining.is_empty() {
    visit(remaining.first())
    remaining = remaining.rest()
  }
}

// Goes through the moves, for a loop that may end early.
pub data Listed<n> { remaining: Moves<n> }

pub inline fn Moves.listed<n>(self) -> Listed<n> { Listed { remaining: self } }

pub Listed<n> is Iterator {
  inline fn next(edit self) -> Int? {
    claim if result is some(move) { (old @remaining).has(move) }
    claim every move in 0..64 * n {
      @remaining.has(move) == ((old @remaining).has(move) and result != move)
    }

    claim if result is none { (old @remaining).is_empty() }

    if @remaining.is_empty() { return none }
    move = @remaining.first()
    @remaining = @remaining.rest()
    move
  }
}
