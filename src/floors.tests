test "a bound is never made tighter by being stored" (number: Int, scale: u8) {
  bound = (number >> 3) >> (scale % 61)
  expect decoded(encoded(bound)) <= bound
}

type Nudge = Int where -4 <= it <= 3

test "a bound that's near a plain fraction is stored exactly" (units: i16, nudge: Nudge) {
  bound = Int(units) * (forms.whole_move / 64) + nudge
  expect decoded(encoded(bound)) == bound
}
