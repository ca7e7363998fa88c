// Rewrites fractions as decimals. It works on finished text, so it can't change which values get
// labels, or the order of anything.
import ./dyadic { Dyadic, one }

// A longer decimal is no easier to read than a fraction.
type ShortDecimal = Decimal(4)

const digits = ascii_set("0123456789")

// Returns none if the number needs more than four digits after the point.
fn exact_decimal(number: Dyadic) -> ShortDecimal? {
  // Nothing is rounded, and no number that fits is passed over.
  claim if result is some(decimal) { decimal.units * one == number * 10_000 }
  claim (result is none) == (number * 10_000 % one != 0)

  // Each halving takes one more digit, so the finest that fits is 1/16, or 0.0625.
  sixteenth = one / 16
  if number % sixteenth != 0 { return none }
  ShortDecimal.units(number / sixteenth * 625)
}

// Takes the two sides of a fraction that dyadic.text wrote, without its sign.
fn fraction_text(above: Str, below: Str) -> Text {
  (some(numerator), some(denominator)) =
    (above.to_int(), below.to_int()) else panic("a slash only stands in a fraction")
  match exact_decimal(numerator * (one / denominator)) {
    some(decimal) => decimal.text().without_trailing_zeros()
    none => "{above}/{below}"
  }
}

// Takes a line of an answer, in which every slash belongs to a fraction.
pub fn rewrite(line: Str) -> Text {
  var text = "", rest = line
  while rest.cut('/') is (before, some(after)) {
    lead = before.trim_end_chars(digits)
    rest = after.trim_start_chars(digits)
    text.add(lead)
    text.add(fraction_text(before[lead.size..], after[..after.size - rest.size]))
  }

  text + rest
}
