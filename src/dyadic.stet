// Exact fractions with a power of two below the line, in fixed point.

pub const fraction_bits = 40
pub const one = 1 << fraction_bits

// A game is never worth more than the number of moves in it, so this bounds the size of a board.
pub const max_whole = 1_000_000
pub const max_units = max_whole * one

// A number, as a count of the smallest fraction, which is 1 / one.
pub type Dyadic = Int where -max_units <= it <= max_units

pub data Fraction { numerator: Int, denominator: Int }

pub fn lowest_terms(number: Dyadic) -> Fraction {
  // The fraction is exactly the number, and can't be reduced.
  claim result.numerator * one == number * result.denominator
  claim result.denominator.is_power_of_two()
  claim result.denominator == 1 or result.numerator % 2 != 0

  var numerator: Int = number, denominator = one
  while denominator > 1 and numerator % 2 == 0 {
    invariant numerator * one == number * denominator
    invariant denominator.is_power_of_two()

    numerator /= 2
    denominator /= 2
  }

  Fraction { numerator, denominator }
}

pub fn text(number: Dyadic) -> Text {
  Fraction { numerator, denominator } = lowest_terms(number)
  if denominator == 1 { "{numerator}" } else { "{numerator}/{denominator}" }
}

// Returns the simplest number from low to high, including both. That's the whole number nearest to
// zero if there is one, and otherwise the one with the smallest denominator.
pub fn simplest(low: Dyadic, high: Dyadic) -> Dyadic {
  require low <= high
  claim low <= result <= high

  if low > 0 { return simplest_positive(low, high) }
  if high < 0 { return -simplest_positive(-high, -low) }
  0
}

fn simplest_positive(low: Dyadic, high: Dyadic) -> Dyadic {
  require 0 < low <= high
  claim low <= result <= high

  whole = low.round_up(one)
  if whole <= high { whole } else { Int(roundest(u64(low), u64(high))) }
}

// Returns the number from low to high that ends with the most zero bits.
fn roundest(low: u64, high: u64) -> u64 {
  require 0 < low <= high
  claim low <= result <= high by bits

  // Keep the bits of high down to the first in which it differs from the number below the range.
  dropped = (((low - 1) ^ high) >> 1).bit_width()
  (high >> dropped) << dropped
}
