// How canonical values are stored.
//
// Adding a number to a game that isn't one just adds it to each option. So {3|1} and {1|-1} have
// the same form, which is stored once, and a value is a form and a place on the number line.
import ./dyadic { Dyadic }
import ./memo { Memo }
import ./tiles { Player }

pub type FormId = u32

// All numbers have this form, and it has no options.
pub const number_form: FormId = 0

// A game in canonical form. Two values from the same Forms are equal games just when they're `==`.
//
// `floor` and `ceiling` are the tightest bounds on the game, in half units. An even bound, 2x, is
// the number x itself. An odd one is just beside x: a ceiling of 2x + 1 says that the game is less
// than every number above x, though it isn't at most x. So * has the bounds -1 and 1.
pub data Value { floor: Int, ceiling: Int, form: FormId }

pub const zero = Value { floor: 0, ceiling: 0, form: number_form }

// One spare move, in half units.
pub const whole_move = 2 * dyadic.one

pub fn number(x: Dyadic) -> Value { Value { floor: 2 * x, ceiling: 2 * x, form: number_form } }

pub inline fn Value.is_number(self) -> Bool { @form == number_form }

// The number that play comes to if Left moves first, and both stop as soon as they reach one.
pub fn Value.left_stop(self) -> Dyadic { @ceiling.floor_div(2) }

// The same, if Right moves first.
pub fn Value.right_stop(self) -> Dyadic { @floor.ceil_div(2) }

// The bounds as a player counts them, so that more is always better for that player.
pub inline fn Value.floor_for(self, player: Player) -> Int {
  if player is :left { @floor } else { -@ceiling }
}

pub inline fn Value.ceiling_for(self, player: Player) -> Int {
  if player is :left { @ceiling } else { -@floor }
}

pub inline fn Value.spread(self) -> Int { @ceiling - @floor }

pub inline fn Value.shifted(self, half_units: Int) -> Value {
  Value { floor: @floor + half_units, ceiling: @ceiling + half_units, form: @form }
}

// A form's left options are options[start..middle], and its right ones are options[middle..end].
data Form { start: u32, middle: u32, end: u32 }

// The switches {t|-t} that games are probed with, as each one's t in half units.
const stakes = [whole_move / 4, whole_move / 2]

// The floor and the ceiling of a game's sum with each switch. If one game is at most another, so is
// each of these. They tell apart many games that have the same bounds of their own.
pub data Probes { floors: [Int; 2], ceilings: [Int; 2] }

fn Probes.of_zero() -> Probes {
  Probes { floors: [-stakes[0] - 1, -stakes[1] - 1], ceilings: [stakes[0] + 1, stakes[1] + 1] }
}

// Returns true only if this game isn't at most the other, once that has been shifted.
pub inline fn Probes.exceeds(self, other: Probes, shift: Int) -> Bool {
  var exceeds = false
  for k in 0..2 {
    exceeds |= (@floors[k] > other.floors[k] + shift) | (@ceilings[k] > other.ceilings[k] + shift)
  }

  exceeds
}

// Two earlier values that add up to a form, with its ceiling at zero. Both are zero if the form
// wasn't first met as a sum.
data Origin { first: Value, second: Value }

const no_origin = Origin { first: zero, second: zero }

pub type Forms {
  forms: List<Form>,
  options: List<Value>,
  origins: List<Origin>,
  probes: List<Probes>,  // each with its ceiling at zero
  by_hash: Memo<u64, FormId>,
}

pub fn Forms.new() -> Forms {
  Forms {
    forms: [Form { start: 0, middle: 0, end: 0 }],
    options: [],
    origins: [no_origin],
    probes: [Probes.of_zero()],
    by_hash: Memo.new(u64(0), number_form),
  }
}

pub fn Forms.count(self) -> Size { @forms.size }

// A form's options are measured from the ceiling of the value that has it. So shift each by that.
pub inline fn Forms.left(self, form: FormId) -> [Value] {
  @options[@forms[form].start..@forms[form].middle]
}

pub inline fn Forms.right(self, form: FormId) -> [Value] {
  @options[@forms[form].middle..@forms[form].end]
}

pub inline fn Forms.options_of(self, form: FormId, player: Player) -> [Value] {
  if player is :left { @left(form) } else { @right(form) }
}

pub inline fn Forms.option(self, value: Value, player: Player, index: Int) -> Value {
  @options_of(value.form, player)[index].shifted(value.ceiling)
}

pub inline fn Forms.left_option(self, value: Value, index: Int) -> Value {
  @left(value.form)[index].shifted(value.ceiling)
}

pub inline fn Forms.right_option(self, value: Value, index: Int) -> Value {
  @right(value.form)[index].shifted(value.ceiling)
}

pub inline fn Forms.probes_of(self, form: FormId) -> Probes { @probes[form] }

// Returns the probes of a game that isn't a number. A move is either in the switch or in the game.
pub fn Forms.probes_from(self, floor: Int, ceiling: Int, left: [Value], right: [Value]) -> Probes {
  var probes = Probes { floors: [0; 2], ceilings: [0; 2] }
  for k, stake in stakes {
    var highest = floor + stake, lowest = ceiling - stake
    for option in left {
      highest = max(highest, @probes[option.form].floors[k] + option.ceiling)
    }

    for option in right {
      lowest = min(lowest, @probes[option.form].ceilings[k] + option.ceiling)
    }

    (probes.floors[k], probes.ceilings[k]) = (lowest - 1, highest + 1)
  }

  probes
}

// If two sums have a term in common, returns what's left of each without it. Those have the same
// difference, and are far smaller.
pub inline fn Forms.cancelled(self, a: Value, b: Value) -> (Value, Value)? {
  (x, y) = (@origins[a.form], @origins[b.form])
  if x.first.is_number() or y.first.is_number() { return none }
  (x_first, y_first) = (x.first.shifted(a.ceiling), y.first.shifted(b.ceiling))
  for (common, rest) in [(x_first, x.second), (x.second, x_first)] {
    for (twin, other) in [(y_first, y.second), (y.second, y_first)] {
      if common.form == twin.form { return (rest, other.shifted(twin.ceiling - common.ceiling)) }
    }
  }

  none
}

// The total has to be the sum of the other two, and newer than both.
pub fn Forms.note_origin(edit self, total: Value, first: Value, second: Value) {
  @origins[total.form] = Origin { first: first.shifted(-total.ceiling), second }
}

// Returns the value with these options, storing its form if it's new. The options have to be the
// canonical ones of a game that isn't a number. They're left sorted and shifted, as they're stored.
pub fn Forms.store(edit self, edit left: [Value], edit right: [Value]) -> Value {
  (floor, ceiling) = bounds(left, right)
  for edit option in left { option = option.shifted(-ceiling) }
  for edit option in right { option = option.shifted(-ceiling) }
  left.sort_by(option => (-option.ceiling, option.form))
  right.sort_by(option => (option.floor, option.form))

  // Keys are odd, so never 0. If two forms have the same hash, the later takes the next key.
  var key = hash_all(hash_all(1, left) +% 1, right) | 1
  while @by_hash.get(key) is some(form) {
    if @left(form) == left and @right(form) == right { return Value { floor, ceiling, form } }
    key = key +% 2
  }

  form = FormId(@forms.size)
  start = @options.size
  @options.extend(left)
  @options.extend(right)
  @forms.push(Form { start: u32(start), middle: u32(start + left.size), end: u32(@options.size) })
  @origins.push(no_origin)
  @probes.push(@probes_from(floor - ceiling, 0, left, right))
  @by_hash.put(key, form)
  Value { floor, ceiling, form }
}

// Returns the floor and the ceiling of a game with these options, if it isn't a number. A number is
// at least the game just when no left option is at least that number, and likewise for Right.
pub fn bounds(left: [Value], right: [Value]) -> (Int, Int) {
  var ceiling = -2 * dyadic.max_units, floor = 2 * dyadic.max_units
  for option in left { ceiling = max(ceiling, option.floor + 1) }
  for option in right { floor = min(floor, option.ceiling - 1) }
  (floor, ceiling)
}

fn hash_all(seed: u64, values: [Value]) -> u64 {
  var hash = seed
  for value in values {
    hash = memo.hash(memo.hash(hash ^ u64.wrap(value.ceiling)) ^ value.form)
  }

  hash
}
