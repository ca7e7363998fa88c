// How canonical values are stored.
//
// Adding a number to a game that isn't one just adds it to each option. So {3|1} and {1|-1} have
// the same form, which is stored once, and a value is a form and a place on the number line.
part proofs/forms

import ./dyadic { Dyadic }
import ./memo { Memo }
import ./theory { Game, at_most, equal }
import ./tiles { Player }

pub type FormId = u32

// All numbers have this form, and it has no options.
pub const number_form: FormId = 0

// A game in canonical form. Two values from the same Forms are equal games just when they're `==`.
//
// `floor` and `ceiling` are the tightest bounds on the game, in half units. An even bound, 2x, is
// the number x itself. An odd one is just beside x: a ceiling of 2x + 1 says that the game is less
// than every number above x, though it isn't at most x. So * has the bounds -1 and 1.
pub data Value { floor: Int, ceiling: Int, form: FormId }

pub const zero = Value { floor: 0, ceiling: 0, form: number_form }

// One spare move, in half units.
pub const whole_move = 2 * dyadic.one

pub fn number(x: Dyadic) -> Value { Value { floor: 2 * x, ceiling: 2 * x, form: number_form } }

pub inline fn Value.is_number(self) -> Bool { @form == number_form }

// The number that play comes to if Left moves first, and both stop as soon as they reach one.
pub fn Value.left_stop(self) -> Dyadic { @ceiling.floor_div(2) }

// The same, if Right moves first.
pub fn Value.right_stop(self) -> Dyadic { @floor.ceil_div(2) }

// The bounds as a player counts them, so that more is always better for that player.
pub inline fn Value.floor_for(self, player: Player) -> Int {
  if player is :left { @floor } else { -@ceiling }
}

pub inline fn Value.ceiling_for(self, player: Player) -> Int {
  if player is :left { @ceiling } else { -@floor }
}

pub inline fn Value.spread(self) -> Int { @ceiling - @floor }

pub inline fn Value.shifted(self, half_units: Int) -> Value {
  Value { floor: @floor + half_units, ceiling: @ceiling + half_units, form: @form }
}

// A form's left options are options[start..middle], and its right ones are options[middle..end].
data Form { start: u32, middle: u32, end: u32 }

// The switches {t|-t} that games are probed with, as each one's t in half units.
const stakes = [whole_move / 4, whole_move / 2]

// The floor and the ceiling of a game's sum with each switch. If one game is at most another, so is
// each of these. They tell apart many games that have the same bounds of their own.
pub data Probes { floors: [Int; 2], ceilings: [Int; 2] }

fn Probes.of_zero() -> Probes {
  Probes { floors: [-stakes[0] - 1, -stakes[1] - 1], ceilings: [stakes[0] + 1, stakes[1] + 1] }
}

// Returns true only if this game isn't at most the other, once that has been shifted.
pub inline fn Probes.exceeds(self, other: Probes, shift: Int) -> Bool {
  claim every a: Game {
    every b: Game {
      if result and is_probed(self, a) and is_probed(other, b) {
        not at_most(a, theory.shifted(b, shift))
      }
    }
  } by {
    probes_keep_order(a, b, shift)
  }

  var exceeds = false
  for k in 0..2 {
    exceeds |= (@floors[k] > other.floors[k] + shift) | (@ceilings[k] > other.ceilings[k] + shift)
  }

  exceeds
}

// Two earlier values that add up to a form, with its ceiling at zero. Both are zero if the form
// wasn't first met as a sum.
data Origin { first: Value, second: Value }

const no_origin = Origin { first: zero, second: zero }

pub type Forms {
  forms: List<Form>,
  options: List<Value>,
  origins: List<Origin>,
  depths: List<u32>,
  probes: List<Probes>,  // each with its ceiling at zero
  by_hash: Memo<u64, FormId>,
  pub readonly games: ProofOnly<List<Game>>,  // what each form means, with its ceiling at zero
}

// The game that a value stands for. `games` is that of a Forms.
pub spec fn as_game(games: [Game], value: Value) -> Game { game_at(games, value, 0) }

// The same, once the value has been shifted.
pub spec fn game_at(games: [Game], value: Value, shift: Int) -> Game {
  theory.shifted(games.get(value.form) else theory.number(0), value.ceiling + shift)
}

pub spec fn as_games(games: [Game], values: [Value]) -> [Game] {
  values.map(value => as_game(games, value))
}

// The value's form has been stored, and its two bounds are as far apart as that form's are.
pub spec fn is_known(games: [Game], value: Value) -> Bool {
  value.form < games.size
    and games[value.form].ceiling == 0
    and value.floor == games[value.form].floor + value.ceiling
}

pub spec fn are_known(games: [Game], values: [Value]) -> Bool {
  every value in values { is_known(games, value) }
}

// The value is known, and behaves just as the game does.
pub spec fn stands_for(games: [Game], value: Value, game: Game) -> Bool {
  is_known(games, value) and equal(as_game(games, value), game)
}

// Everything that's stored is true of the forms' games.
pub spec fn Forms.is_sound(self) -> Bool {
  opaque

  @games.size > 0
    and @games[0] == theory.number(0)
    and @forms.size == @games.size
    and @origins.size == @games.size
    and @probes.size == @games.size
    and (every form, game in @games {
      game.ceiling == 0
        and (form == 0 or game.floor < 0)
        and @forms[form].start <= @forms[form].middle <= @forms[form].end <= @options.size
        and is_listed(@games, @stored(form, :left), game.left, 0)
        and is_listed(@games, @stored(form, :right), game.right, 0)
        and is_probed(@probes[form], game)
        and is_origin(@games, @origins[form], game)
    })
}

pub spec fn Forms.stored(self, form: Int, player: Player) -> [Value] {
  Form { start, middle, end } = @forms.get(form) else return []
  if not start <= middle <= end <= @options.size { return [] }
  if player is :left { @options[start..middle] } else { @options[middle..end] }
}

pub spec fn is_listed(games: [Game], values: [Value], options: [Game], shift: Int) -> Bool {
  values.size == options.size and every i, value in values {
    is_known(games, value) and game_at(games, value, shift) == options[i]
  }
}

// The game isn't a number, and has just these options.
pub spec fn has_options(games: [Game], game: Game, left: [Value], right: [Value]) -> Bool {
  game.floor < game.ceiling
    and is_listed(games, left, game.left, 0)
    and is_listed(games, right, game.right, 0)
}

pub spec fn Forms.is_probed(self) -> Bool { has_probes(@games, @probes) }

spec fn has_probes(games: [Game], probes: [Probes]) -> Bool {
  games.size <= probes.size and every form, game in games { is_probed(probes[form], game) }
}

pub spec fn is_probed(probes: Probes, game: Game) -> Bool {
  every k in 0..2 {
    both = theory.sum(game, switch(stakes[k]))
    probes.floors[k] == both.floor and probes.ceilings[k] == both.ceiling
  }
}

pub spec fn switch(stake: Int) -> Game {
  theory.choice([theory.number(stake)], [theory.number(-stake)])
}

spec fn is_origin(games: [Game], origin: Origin, game: Game) -> Bool {
  origin.first.form == number_form
    or (is_known(games, origin.first)
      and is_known(games, origin.second)
      and equal(game, theory.sum(as_game(games, origin.first), as_game(games, origin.second))))
}

pub fn Forms.new() -> Forms {
  claim result.is_sound() and result.games == [theory.number(0)]

  Forms {
    forms: [Form { start: 0, middle: 0, end: 0 }],
    options: [],
    origins: [no_origin],
    depths: [0],
    probes: [Probes.of_zero()],
    by_hash: Memo.new(u64(0), number_form),
    games: proof_only([theory.number(0)]),
  }
}

pub fn Forms.count(self) -> Size { @forms.size }

// The most moves that can be made in a form before it's a number. Comparing, adding and negating go
// that deep into the stack.
pub fn Forms.depth(self, form: FormId) -> Int { @depths[form] }

// A form's options are measured from the ceiling of the value that has it. So shift each by that.
pub inline fn Forms.left(self, form: FormId) -> [Value] {
  claim if @is_sound() { result == @stored(form, :left) }

  @options[@forms[form].start..@forms[form].middle]
}

pub inline fn Forms.right(self, form: FormId) -> [Value] {
  claim if @is_sound() { result == @stored(form, :right) }

  @options[@forms[form].middle..@forms[form].end]
}

pub inline fn Forms.options_of(self, form: FormId, player: Player) -> [Value] {
  if player is :left { @left(form) } else { @right(form) }
}

pub inline fn Forms.option(self, value: Value, player: Player, index: Int) -> Value {
  @options_of(value.form, player)[index].shifted(value.ceiling)
}

pub inline fn Forms.left_option(self, value: Value, index: Int) -> Value {
  @left(value.form)[index].shifted(value.ceiling)
}

pub inline fn Forms.right_option(self, value: Value, index: Int) -> Value {
  @right(value.form)[index].shifted(value.ceiling)
}

pub inline fn Forms.probes_of(self, form: FormId) -> Probes {
  claim if @is_sound() { form < @games.size and is_probed(result, @games[form]) }

  @probes[form]
}

// Returns the probes of a game that isn't a number. A move is either in the switch or in the game.
pub fn Forms.probes_from(self, floor: Int, ceiling: Int, left: [Value], right: [Value]) -> Probes {
  claim every game: Game {
    if @is_probed()
        and has_options(@games, game, left, right)
        and game.floor == floor
        and game.ceiling == ceiling {
      is_probed(result, game)
    }
  } by {
    probes_by_options(@games, @probes, game, left, right, result)
  }

  var probes = Probes { floors: [0; 2], ceilings: [0; 2] }
  for k, stake in stakes {
    invariant every done in 0..k {
      probes.ceilings[done] == highest_of(@probes, left, done, floor + stakes[done]) + 1
        and probes.floors[done] == lowest_of(@probes, right, done, ceiling - stakes[done]) - 1
    }

    var highest = floor + stake, lowest = ceiling - stake
    for at, option in left {
      invariant highest == highest_of(@probes, left[..at], k, floor + stake)

      highest = max(highest, @probes[option.form].floors[k] + option.ceiling)
    }

    for at, option in right {
      invariant lowest == lowest_of(@probes, right[..at], k, ceiling - stake)

      lowest = min(lowest, @probes[option.form].ceilings[k] + option.ceiling)
    }

    (probes.floors[k], probes.ceilings[k]) = (lowest - 1, highest + 1)
  }

  probes
}

// If two sums have a term in common, returns what's left of each without it. Those have the same
// difference, and are far smaller.
pub inline fn Forms.cancelled(self, a: Value, b: Value) -> (Value, Value)? {
  claim if @is_sound() and is_known(@games, a) and is_known(@games, b) and result is some((c, d)) {
    is_known(@games, c)
      and is_known(@games, d)
      and theory.same_trade(
        as_game(@games, a),
        as_game(@games, b),
        as_game(@games, c),
        as_game(@games, d),
      )
  }

  (x, y) = (@origins[a.form], @origins[b.form])
  if x.first.is_number() or y.first.is_number() { return none }
  (x_first, y_first) = (x.first.shifted(a.ceiling), y.first.shifted(b.ceiling))
  proof origin_of(self, a, x_first)
  proof origin_of(self, b, y_first)
  for (common, rest) in [(x_first, x.second), (x.second, x_first)] {
    for (twin, other) in [(y_first, y.second), (y.second, y_first)] {
      proof shared_term(@games, a, common, rest, b, twin, other)
      if common.form == twin.form { return (rest, other.shifted(twin.ceiling - common.ceiling)) }
    }
  }

  none
}

pub spec fn is_sum(games: [Game], total: Value, first: Value, second: Value) -> Bool {
  is_known(games, first)
    and is_known(games, second)
    and stands_for(games, total, theory.sum(as_game(games, first), as_game(games, second)))
}

// The total has to be the sum of the other two, and newer than both.
pub fn Forms.note_origin(edit self, total: Value, first: Value, second: Value) {
  claim @games == old @games
  claim if (old self).is_sound() and is_sum(@games, total, first, second) { @is_sound() }

  proof origin_is_shifted(@games, total, first, second)
  @origins[total.form] = Origin { first: first.shifted(-total.ceiling), second }
}

// Returns the value with these options, storing its form if it's new. The options have to be the
// canonical ones of a game that isn't a number. They're left sorted and shifted, as they're stored.
pub fn Forms.store(edit self, edit left: [Value], edit right: [Value]) -> Value {
  spec game = theory.choice(as_games(old @games, old left), as_games(old @games, old right))
  claim (old @games).is_prefix_of(@games)
  claim if (old self).is_sound() and has_options(old @games, game, old left, old right) {
    @is_sound()
      and stands_for(@games, result, game)
      and result.floor == game.floor
      and result.ceiling == game.ceiling
  }

  spec (before, given_left, given_right) = (self, left, right)
  (floor, ceiling) = bounds(left, right)
  for edit option in left { option = option.shifted(-ceiling) }
  for edit option in right { option = option.shifted(-ceiling) }
  left.sort_by(option => (-option.ceiling, option.form))
  right.sort_by(option => (option.floor, option.form))
  prove are_moved(given_left, left, -ceiling) and are_moved(given_right, right, -ceiling)
  spec lowered = theory.choice(as_games(@games, left), as_games(@games, right))
  proof moved_options(@games, given_left, given_right, left, right, floor, ceiling)

  // Keys are odd, so never 0. If two forms have the same hash, the later takes the next key.
  var key = hash_all(hash_all(1, left) +% 1, right) | 1
  while @by_hash.get(key) is some(form) {
    proof found_form(self, form, left, right)
    if @left(form) == left and @right(form) == right { return Value { floor, ceiling, form } }
    key = key +% 2
  }

  form = FormId(@forms.size)
  deepest = max(greatest_depth(@depths, left), greatest_depth(@depths, right))
  proof sound_is_probed(self)
  start = @options.size
  @options.extend(left)
  @options.extend(right)
  @forms.push(Form { start: u32(start), middle: u32(start + left.size), end: u32(@options.size) })
  @origins.push(no_origin)
  @depths.push(deepest + 1)
  @probes.push(@probes_from(floor - ceiling, 0, left, right))
  @by_hash.put(key, form)
  @games = proof_only(@games + [lowered])
  proof new_form(before, self, left, right, lowered)
  Value { floor, ceiling, form }
}

// Returns the floor and the ceiling of a game with these options, if it isn't a number. A number is
// at least the game just when no left option is at least that number, and likewise for Right.
pub fn bounds(left: [Value], right: [Value]) -> (Int, Int) {
  claim are_bounds(left, right, result.0, result.1)

  var ceiling = Int.min_value(), floor = Int.max_value()
  for option in left { ceiling = max(ceiling, option.floor + 1) }
  for option in right { floor = min(floor, option.ceiling - 1) }
  (floor, ceiling)
}

pub spec fn are_bounds(left: [Value], right: [Value], floor: Int, ceiling: Int) -> Bool {
  (every option in left { option.floor < ceiling })
    and (every option in right { option.ceiling > floor })
    and (if left.size == 0 {
      ceiling == Int.min_value()
    } else {
      any option in left { option.floor + 1 == ceiling }
    })
    and (if right.size == 0 {
      floor == Int.max_value()
    } else {
      any option in right { option.ceiling - 1 == floor }
    })
}

fn greatest_depth(depths: [u32], values: [Value]) -> u32 {
  var greatest: u32 = 0
  for value in values { greatest = max(greatest, depths[value.form]) }
  greatest
}

fn hash_all(seed: u64, values: [Value]) -> u64 {
  var hash = seed
  for value in values {
    hash = memo.hash(memo.hash(hash ^ u64.wrap(value.ceiling)) ^ value.form)
  }

  hash
}
