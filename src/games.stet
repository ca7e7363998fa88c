// Reduces games to their canonical values, and adds and negates those.
import ./dyadic
import ./forms { FormId, Forms, Probes, Value }
import ./memo { Memo }
import ./order { Order }
import ./tiles { Player }

// A value needs a denominator that's larger than `dyadic.one`.
pub data TooFine {}

// The options of a game that's being put together. None is dominated by another of its player's.
pub type Options { left: List<Value> = [], right: List<Value> = [] }

// All the values that have been met so far.
pub type Games {
  pub readonly forms: Forms,
  pub readonly order: Order,
  sums: Memo<u64, Value>,   // by a pair of forms, and measured from the sum of the two ceilings
  negatives: List<FormId>,  // by form, with number_form for those that aren't known yet
  nimbers: List<Value> = [forms.zero],
  spares: List<Options> = [],
}

pub fn Games.new() -> Games {
  Games {
    forms: Forms.new(),
    order: Order.new(),
    sums: Memo.new(u64(0), forms.zero),
    negatives: [],
  }
}

pub inline fn Games.is_at_most(edit self, a: Value, b: Value) -> Bool {
  @order.is_at_most(@forms, a, b)
}

// Gives Left another option, unless there's one as good. Those that it dominates are dropped.
pub inline fn Games.offer_left(edit self, edit options: Options, option: Value) {
  if @order.has_at_least(@forms, options.left, 0, option) { return }
  options.left.retain(other => not @is_at_most(other, option))
  options.left.push(option)
}

pub inline fn Games.offer_right(edit self, edit options: Options, option: Value) {
  if @order.has_at_most(@forms, options.right, 0, option) { return }
  options.right.retain(other => not @is_at_most(option, other))
  options.right.push(option)
}

pub inline fn Games.offer(edit self, edit options: Options, player: Player, option: Value) {
  match player {
    :left => @offer_left(edit options, option)
    :right => @offer_right(edit options, option)
  }
}

// Returns options with none for either player, in lists that `reduce` has finished with.
pub inline fn Games.no_options(edit self) -> Options { @spares.pop() else Options {} }

inline fn Games.recycle(edit self, take options: Options) {
  options.left.clear()
  options.right.clear()
  @spares.push(options)
}

// Returns the value of the game that has these options.
pub fn Games.reduce(edit self, take options: Options) -> Value {
  (floor, ceiling) = forms.bounds(options.left, options.right)

  // If there's room for a number between the two players' options, the game is the simplest such.
  if ceiling <= floor {
    @recycle(options)
    low = max(ceiling.ceil_div(2), -dyadic.max_units)
    high = min(floor.floor_div(2), dyadic.max_units)
    if low > high { fail TooFine {} }
    return forms.number(dyadic.simplest(low, high))
  }

  probes = @forms.probes_from(floor, ceiling, options.left, options.right)
  game = Draft { floor, ceiling, probes, options }
  var canonical = @no_options()
  for option in game.options.left { @bypass_left(game, option, edit canonical) }
  for option in game.options.right { @bypass_right(game, option, edit canonical) }
  value = @forms.store(edit canonical.left, edit canonical.right)
  @recycle(take game.options)
  @recycle(canonical)
  value
}

// Returns *size, in which either player can move to any smaller nimber.
pub fn Games.nimber(edit self, size: Size) -> Value {
  while @nimbers.size <= size {
    var left = copy @nimbers, right = copy @nimbers
    @nimbers.push(@forms.store(edit left, edit right))
  }

  @nimbers[size]
}

// Returns the value of two games that are played side by side.
pub inline fn Games.sum(edit self, a: Value, b: Value) -> Value {
  if a.is_number() { return b.shifted(a.ceiling) }
  if b.is_number() { return a.shifted(b.ceiling) }
  @sum_of_forms(a, b)
}

fn Games.sum_of_forms(edit self, a: Value, b: Value) -> Value {
  pair = (u64(min(a.form, b.form)) << 32) | max(a.form, b.form)
  shift = a.ceiling + b.ceiling
  if @sums.get(pair) is some(known) { return known.shifted(shift) }

  var options = @no_options()
  for player in Player.all {
    (poor_in_a, poor_in_b) = @poor_moves(a, b, player)
    for (moved, other, poor) in [(a, b, poor_in_a), (b, a, poor_in_b)] {
      for i in 0..@forms.options_of(moved.form, player).size {
        if i < 64 and ((poor >> i) & 1) == 1 { continue }
        after = @sum(@forms.option(moved, player, i), other)
        @offer(edit options, player, after)
      }
    }
  }

  count = @forms.count()
  total = @reduce(options)
  if total.form >= count { @forms.note_origin(total, a, b) }
  @sums.put(pair, total.shifted(-shift))
  total
}

// Returns masks of some of the player's moves in each game that a move in the other dominates, in
// their sum. That depends only on what each move gains, which is often a far smaller game than the
// sum is. So those options never have to be added up.
inline fn Games.poor_moves(edit self, a: Value, b: Value, player: Player) -> (u64, u64) {
  var poor_in_a: u64 = 0, poor_in_b: u64 = 0
  for i in 0..min(@forms.options_of(a.form, player).size, 64) {
    (a_after, a_before) = @gain(a, player, i)
    for k in 0..min(@forms.options_of(b.form, player).size, 64) {
      if ((poor_in_b >> k) & 1) == 1 { continue }
      (b_after, b_before) = @gain(b, player, k)
      if a_before.form == a.form and b_before.form == b.form { continue }

      in_a = @sum(a_after, b_before)
      in_b = @sum(a_before, b_after)
      (first, second) = if player is :left { (in_a, in_b) } else { (in_b, in_a) }
      if @is_at_most(first, second) {
        poor_in_a |= u64(1) << i
        break
      }

      if @is_at_most(second, first) { poor_in_b |= u64(1) << k }
    }
  }

  (poor_in_a, poor_in_b)
}

// Returns two values that differ just as one of a game's options does from the game, with any terms
// that those have in common left out.
inline fn Games.gain(self, game: Value, player: Player, index: Int) -> (Value, Value) {
  var pair = (@forms.option(game, player, index), game)
  while @forms.cancelled(pair.0, pair.1) is some(smaller) { pair = smaller }
  pair
}

// Returns the value of the same game with the players' roles swapped.
pub inline fn Games.negative(edit self, value: Value) -> Value {
  form = if value.is_number() { forms.number_form } else { @negative_form(value) }
  Value { floor: -value.ceiling, ceiling: -value.floor, form }
}

fn Games.negative_form(edit self, value: Value) -> FormId {
  if @negatives.get(value.form) is some(known) and known != forms.number_form { return known }

  // The mirror image of a canonical form is canonical already.
  var left = List<Value>(), right = List<Value>()
  for i in 0..@forms.right(value.form).size { left.push(@negative(@forms.right_option(value, i))) }
  for i in 0..@forms.left(value.form).size { right.push(@negative(@forms.left_option(value, i))) }
  form = @forms.store(edit left, edit right).form
  @negatives.grow_to(@forms.count(), forms.number_form)
  @negatives[value.form] = form
  @negatives[form] = value.form
  form
}

// A game that isn't a number, and may still have reversible options.
type Draft { floor: Int, ceiling: Int, probes: Probes, options: Options }

// A left option is reversible if Right has an answer to it that's at most the game itself. It's
// then replaced by Left's options after that answer. If the answer is a number, those would be
// dominated, so it does no harm that a number's options aren't stored.
fn Games.bypass_left(edit self, game: Draft, option: Value, edit canonical: Options) {
  for i in 0..@forms.right(option.form).size {
    answer = @forms.right_option(option, i)
    if not is_at_most_draft(edit @order, @forms, answer, game) { continue }
    for k in 0..@forms.left(answer.form).size {
      @bypass_left(game, @forms.left_option(answer, k), edit canonical)
    }

    return
  }

  @offer_left(edit canonical, option)
}

fn Games.bypass_right(edit self, game: Draft, option: Value, edit canonical: Options) {
  for i in 0..@forms.left(option.form).size {
    answer = @forms.left_option(option, i)
    if not is_at_least_draft(edit @order, @forms, answer, game) { continue }
    for k in 0..@forms.right(answer.form).size {
      @bypass_right(game, @forms.right_option(answer, k), edit canonical)
    }

    return
  }

  @offer_right(edit canonical, option)
}

fn is_at_most_draft(edit order: Order, forms: Forms, value: Value, game: Draft) -> Bool {
  if value.ceiling > game.ceiling or value.floor > game.floor { return false }
  if value.ceiling <= game.floor { return true }
  if forms.probes_of(value.form).exceeds(game.probes, -value.ceiling) { return false }
  if order.has_at_most(forms, game.options.right, 0, value) { return false }
  for option in forms.left(value.form) {
    if is_at_least_draft(edit order, forms, option.shifted(value.ceiling), game) { return false }
  }

  true
}

fn is_at_least_draft(edit order: Order, forms: Forms, value: Value, game: Draft) -> Bool {
  if value.ceiling < game.ceiling or value.floor < game.floor { return false }
  if value.floor >= game.ceiling { return true }
  if game.probes.exceeds(forms.probes_of(value.form), value.ceiling) { return false }
  if order.has_at_least(forms, game.options.left, 0, value) { return false }
  for option in forms.right(value.form) {
    if is_at_most_draft(edit order, forms, option.shifted(value.ceiling), game) { return false }
  }

  true
}
