// Reduces games to their canonical values, and adds and negates those.
part proofs/adding, proofs/negating, proofs/reducing

import ./dyadic { Dyadic }
import ./forms {
  FormId, Forms, Probes, Value, are_known, as_game, as_games, game_at, is_known, options_of_value,
  stands_for,
}
import ./memo { Memo }
import ./order { Order, stays_sound }
import ./theory { Game, at_most, equal, is_as_good, reaches, stands_in }
import ./tiles { Player }

// A value needs a denominator that's larger than `dyadic.one`.
pub data TooFine {}

// An addition was dropped at its deadline. The smaller sums that it found on the way are kept.
pub data TooSlow {}

// The options of a game that's being put together. None is dominated by another of its player's.
pub type Options { left: List<Value> = [], right: List<Value> = [] }

// All the values that have been met so far.
pub type Games {
  pub readonly forms: Forms,
  pub readonly order: Order,
  sums: Memo<u64, Value>,   // by a pair of forms, and measured from the sum of the two ceilings
  negatives: List<FormId>,  // by form, with number_form for those that aren't known yet
  nimbers: List<Value> = [forms.zero],
  spares: List<Options> = [],
}

// Everything in the tables is true. It's so at first, and each method keeps it so, as long as the
// values that it's given are known.
pub spec fn Games.is_sound(self) -> Bool {
  @forms.is_sound()
    and @order.is_sound(@forms.games)
    and are_negatives(@forms.games, @negatives)
    and are_nimbers(@forms.games, @nimbers)
    and are_sums(@forms.games, @sums)
    and every spare in @spares { spare.left.size == 0 and spare.right.size == 0 }
}

pub spec fn Games.knows(self, value: Value) -> Bool {
  @is_sound() and is_known(@forms.games, value)
}

pub spec fn Games.knows_all(self, options: Options) -> Bool {
  @is_sound() and are_known(@forms.games, options.left) and are_known(@forms.games, options.right)
}

// The game that a value stands for.
pub spec fn Games.game(self, value: Value) -> Game { as_game(@forms.games, value) }

pub spec fn Games.games(self, options: Options, player: Player) -> [Game] {
  as_games(@forms.games, if player is :left { options.left } else { options.right })
}

// The player can now do as well as they could before, or as they can by the option, and no better.
pub spec fn Games.has_added(
  self,
  before: Options,
  after: Options,
  player: Player,
  option: Value,
) -> Bool {
  @knows_all(after)
    and (if player is :left { after.right == before.right } else { after.left == before.left })
    and every goal: Game {
      reaches(@games(after, player), player, goal)
        == (reaches(@games(before, player), player, goal)
          or is_as_good(@game(option), player, goal))
    }
}

// The game is worth just what the one with these options is. If there's a choice of numbers between
// those, that's the simplest of them.
pub spec fn is_value_of(game: Game, left: [Game], right: [Game]) -> Bool {
  if theory.is_choice(left, right) { return equal(game, theory.choice(left, right)) }
  any x: Dyadic {
    game == theory.number(2 * x) and theory.fits(left, right, 2 * x) and every other: Dyadic {
      if other != x and theory.fits(left, right, 2 * other) { dyadic.is_simpler(x, other) }
    }
  }
}

pub spec fn is_too_fine(left: [Game], right: [Game]) -> Bool {
  (left.size == 0 or right.size == 0 or theory.ceiling_of(left) <= theory.floor_of(right))
    and every x: Dyadic { not theory.fits(left, right, 2 * x) }
}

pub fn Games.new() -> Games {
  claim result.is_sound()

  proof theory.no_shift(theory.number(0))
  Games {
    forms: Forms.new(),
    order: Order.new(),
    sums: Memo.new(u64(0), forms.zero),
    negatives: [],
  }
}

pub inline fn Games.is_at_most(edit self, a: Value, b: Value) -> Bool {
  claim if (old self).knows(a) and (old self).knows(b) {
    @is_sound() and result == at_most(@game(a), @game(b))
  }

  @order.is_at_most(@forms, a, b)
}

// Gives Left another option, unless there's one as good. Those that it dominates are dropped.
pub inline fn Games.offer_left(edit self, edit options: Options, option: Value) {
  claim if (old self).knows_all(old options) and (old self).knows(option) {
    @has_added(old options, options, :left, option)
  }

  if @order.has_at_least(@forms, options.left, 0, option) { return }
  @drop_dominated(edit options.left, :left, option)
  options.left.push(option)
  proof offered(@forms.games, (old options).left, options.left, :left, option)
}

pub inline fn Games.offer_right(edit self, edit options: Options, option: Value) {
  claim if (old self).knows_all(old options) and (old self).knows(option) {
    @has_added(old options, options, :right, option)
  }

  if @order.has_at_most(@forms, options.right, 0, option) { return }
  @drop_dominated(edit options.right, :right, option)
  options.right.push(option)
  proof offered(@forms.games, (old options).right, options.right, :right, option)
}

inline fn Games.drop_dominated(edit self, edit values: List<Value>, player: Player, option: Value) {
  claim if (old self).knows(option) and are_known(@forms.games, old values) {
    @is_sound() and values == undominated(@forms.games, old values, player, option)
  }

  var kept = 0
  for at in 0..values.size {
    invariant values.size == (old values).size
      and 0 <= kept <= at
      and values[at..] == (old values)[at..]
    invariant if (old self).knows(option) and are_known(@forms.games, old values) {
      @is_sound()
        and values[..kept] == undominated(@forms.games, (old values)[..at], player, option)
    }

    other = values[at]
    (lesser, greater) = if player is :left { (other, option) } else { (option, other) }
    if @is_at_most(lesser, greater) { continue }
    values[kept] = other
    kept += 1
  }

  values.truncate(kept)
}

pub inline fn Games.offer(edit self, edit options: Options, player: Player, option: Value) {
  claim if (old self).knows_all(old options) and (old self).knows(option) {
    @has_added(old options, options, player, option)
  }

  match player {
    :left => @offer_left(edit options, option)
    :right => @offer_right(edit options, option)
  }
}

// Returns options with none for either player, in lists that `reduce` has finished with.
pub inline fn Games.no_options(edit self) -> Options {
  claim if (old self).is_sound() {
    @is_sound() and result.left.size == 0 and result.right.size == 0
  }

  @spares.pop() else Options {}
}

inline fn Games.recycle(edit self, take options: Options) {
  claim if (old self).is_sound() { @is_sound() }

  options.left.clear()
  options.right.clear()
  @spares.push(options)
}

// Returns the value of the game that has these options.
pub fn Games.reduce(edit self, take options: Options) -> Value {
  claim (old @forms.games).is_prefix_of(@forms.games)
  claim if succeeds and (old self).knows_all(options) {
    @knows(result)
      and is_value_of(
        @game(result),
        (old self).games(options, :left),
        (old self).games(options, :right),
      )
  }

  // It only refuses a game that's a number, and one that no Dyadic is equal to.
  claim if fails and (old self).knows_all(options) {
    is_too_fine((old self).games(options, :left), (old self).games(options, :right))
  }

  spec (is_valid, known, given) = (@knows_all(options), @forms.games, options)
  (floor, ceiling) = forms.bounds(options.left, options.right)

  // If there's room for a number between the two players' options, the game is the simplest such.
  if ceiling <= floor {
    @recycle(options)
    low = max(ceiling.ceil_div(2), -dyadic.max_units)
    high = min(floor.floor_div(2), dyadic.max_units)
    proof room_between(known, given, floor, ceiling)
    if low > high { fail TooFine {} }
    simplest = dyadic.simplest(low, high)
    proof settled(@forms, given, floor, ceiling, simplest)
    return forms.number(simplest)
  }

  proof unsettled(@forms, options, floor, ceiling)
  probes = @forms.probes_from(floor, ceiling, options.left, options.right)
  game = Draft { floor, ceiling, probes, options }
  var canonical = @no_options()
  spec whole = game.tree(known)
  prove if is_valid { game.is_sound(known) }
  proof theory.reflexive(whole)
  for done, option in game.options.left {
    invariant if is_valid {
      @knows_all(canonical)
        and canonical.right.size == 0
        and stands_in(@games(canonical, :left), :left, whole, whole.left[..done])
    }

    @bypass_left(game, option, edit canonical)
  }

  spec best_left = canonical.left
  for done, option in game.options.right {
    invariant if is_valid {
      @knows_all(canonical)
        and canonical.left == best_left
        and stands_in(@games(canonical, :right), :right, whole, whole.right[..done])
    }

    @bypass_right(game, option, edit canonical)
  }

  spec reduced = theory.choice(@games(canonical, :left), @games(canonical, :right))
  proof if is_valid {
    theory.bypassed(whole, @games(canonical, :left), @games(canonical, :right))
  }

  prove if is_valid {
    forms.has_options(known, reduced, canonical.left, canonical.right)
  }

  value = @forms.store(edit canonical.left, edit canonical.right)
  proof grown(known, self)
  proof theory.chain(@game(value), reduced, whole)
  @recycle(take game.options)
  @recycle(canonical)
  value
}

// Returns *size, in which either player can move to any smaller nimber.
pub fn Games.nimber(edit self, size: Size) -> Value {
  claim (old @forms.games).is_prefix_of(@forms.games)
  claim if (old self).is_sound() {
    @is_sound() and stands_for(@forms.games, result, theory.nimbers(size + 1)[size])
  }

  while @nimbers.size <= size {
    spec known = @forms.games
    proof next_nimber(known, @nimbers)
    var left = copy @nimbers, right = copy @nimbers
    next = @forms.store(edit left, edit right)
    proof grown(known, self)
    proof one_more_nimber(known, @forms.games, @nimbers, next)
    @nimbers.push(next)
  }

  proof nimber_at(@forms.games, @nimbers, size)
  @nimbers[size]
}

// Returns the n of *n, which has that many options for each player.
pub inline fn Games.size_of_nimber(self, nimber: Value) -> Size { @forms.left(nimber.form).size }

// Returns the value of two games that are played side by side.
pub inline fn Games.sum(edit self, a: Value, b: Value) -> Value {
  claim (old @forms.games).is_prefix_of(@forms.games)
  claim if succeeds and (old self).knows(a) and (old self).knows(b) {
    @is_sound()
      and stands_for(@forms.games, result, theory.sum((old self).game(a), (old self).game(b)))
  }

  @sum_by(a, b, Int.max_value()) catch TooSlow(_) { panic("there's no deadline") }
}

// The same, but it fails soon after the count of comparisons passes the deadline.
pub inline fn Games.sum_by(edit self, a: Value, b: Value, deadline: Int) -> Value {
  claim (old @forms.games).is_prefix_of(@forms.games)
  claim if succeeds and (old self).knows(a) and (old self).knows(b) {
    @is_sound()
      and stands_for(@forms.games, result, theory.sum((old self).game(a), (old self).game(b)))
  }

  claim if fails TooSlow and (old self).knows(a) and (old self).knows(b) { @is_sound() }

  proof plus_number(@forms, a, b)
  if a.is_number() { return b.shifted(a.ceiling) }
  if b.is_number() { return a.shifted(b.ceiling) }
  @sum_of_forms(a, b, deadline)
}

// Returns the n of *n, if the value is one of the nimbers that have been asked for.
inline fn Games.known_nimber(self, value: Value) -> Size? {
  claim if result is some(size) { size < @nimbers.size and @nimbers[size] == value }

  size = @size_of_nimber(value)
  if @nimbers.get(size) == value { size } else { none }
}

fn Games.sum_of_forms(edit self, a: Value, b: Value, deadline: Int) -> Value {
  claim (old @forms.games).is_prefix_of(@forms.games)
  claim if succeeds and (old self).knows(a) and (old self).knows(b) and not a.is_number() {
    @is_sound()
      and stands_for(@forms.games, result, theory.sum((old self).game(a), (old self).game(b)))
  }

  claim if fails TooSlow and (old self).knows(a) and (old self).knows(b) and not a.is_number() {
    @is_sound()
  }

  // Large nimbers would take minutes to add move by move.
  if @known_nimber(a) is some(first) and @known_nimber(b) is some(second) {
    spec before = self
    both = @nimber(first ^ second)
    proof added_nimbers(before.forms.games, before.nimbers, first, second, @game(both))
    return both
  }

  pair = (u64(min(a.form, b.form)) << 32) | max(a.form, b.form)
  shift = a.ceiling + b.ceiling
  prove pair >> 32 == min(a.form, b.form) and (pair & 0xffff_ffff) == max(a.form, b.form)
  if @sums.get(pair) is some(known) {
    proof shifted_sum(@forms.games, a, b, known, shift)
    return known.shifted(shift)
  }

  if @order.comparisons > deadline { fail TooSlow {} }
  spec (is_valid, whole) =
    (@knows(a) and @knows(b) and not a.is_number(), theory.sum(@game(a), @game(b)))
  proof options_of_value(@forms, a)
  proof theory.options_of_sum(@game(a), @game(b))
  var options = @no_options()
  for done, player in Player.all {
    invariant (old @forms.games).is_prefix_of(@forms.games)
    invariant if is_valid {
      @knows_all(options)
        and (if done < 1 {
          options.left.size == 0
        } else {
          reach_alike(@games(options, :left), :left, whole.left)
        })
        and (if done < 2 {
          options.right.size == 0
        } else {
          reach_alike(@games(options, :right), :right, whole.right)
        })
    }

    @offer_moves(edit options, player, a, b, deadline)
  }

  count = @forms.count()
  proof if is_valid {
    theory.same_reach(whole, @games(options, :left), @games(options, :right))
  }

  spec drafted = theory.choice(@games(options, :left), @games(options, :right))
  total = @reduce(options)
  proof theory.chain(@game(total), drafted, whole)
  if total.form >= count { @forms.note_origin(total, a, b) }
  proof shifted_sum(@forms.games, a, b, total, 0)
  @sums.put(pair, total.shifted(-shift))
  total
}

// Offers the player what each of their moves in the sum leaves, apart from some that are dominated.
inline fn Games.offer_moves(
  edit self,
  edit options: Options,
  player: Player,
  a: Value,
  b: Value,
  deadline: Int,
) {
  claim (old @forms.games).is_prefix_of(@forms.games)
  claim if succeeds
      and (old self).knows(a)
      and (old self).knows(b)
      and (old self).knows_all(old options)
      and (old self).games(old options, player).size == 0 {
    @knows_all(options)
      and @games(options, player.opponent()) == (old self).games(old options, player.opponent())
      and reach_alike(
        @games(options, player),
        player,
        theory.sum((old self).game(a), (old self).game(b)).options(player),
      )
  }

  claim if fails TooSlow
      and (old self).knows(a)
      and (old self).knows(b)
      and (old self).knows_all(old options) {
    @is_sound()
  }

  spec known = @forms.games
  (poor_in_a, poor_in_b) = @poor_moves(a, b, player, deadline)
  proof options_stay(known, @forms.games, options)
  @offer_sums(edit options, player, a, b, poor_in_a, deadline)
  @offer_sums(edit options, player, b, a, poor_in_b, deadline)
}

inline fn Games.offer_sums(
  edit self,
  edit options: Options,
  player: Player,
  moved: Value,
  other: Value,
  poor: u64,
  deadline: Int,
) {
  claim (old @forms.games).is_prefix_of(@forms.games)
  claim if succeeds
      and (old self).knows(moved)
      and (old self).knows(other)
      and (old self).knows_all(old options) {
    @knows_all(options)
      and @games(options, player.opponent()) == (old self).games(old options, player.opponent())
      and adds_moves(
        (old self).games(old options, player),
        @games(options, player),
        player,
        (old self).game(moved).options(player),
        (old self).game(other),
        poor,
      )
  }

  claim if fails TooSlow
      and (old self).knows(moved)
      and (old self).knows(other)
      and (old self).knows_all(old options) {
    @is_sound()
  }

  spec is_valid = @knows(moved) and @knows(other) and @knows_all(options)
  spec (own, rival) = (@games(options, player), @games(options, player.opponent()))
  spec (moves, beside) = (@game(moved).options(player), @game(other))
  proof options_of_value(@forms, moved)
  for i in 0..@forms.options_of(moved.form, player).size {
    invariant (old @forms.games).is_prefix_of(@forms.games)
    invariant if is_valid {
      @knows_all(options)
        and @games(options, player.opponent()) == rival
        and adds_moves(own, @games(options, player), player, moves[..i], beside, poor)
    }

    if i < 64 and ((poor >> i) & 1) == 1 { continue }
    spec known = @forms.games
    proof options_of_value(@forms, moved)
    after = @sum_by(@forms.option(moved, player, i), other, deadline)
    proof options_stay(known, @forms.games, options)
    proof if is_valid {
      theory.as_good_as_equal(@game(after), theory.sum(moves[i], beside), player)
    }

    @offer(edit options, player, after)
  }
}

// Returns masks of some of the player's moves in each game that a move in the other dominates, in
// their sum. That depends only on what each move gains, which is often a far smaller game than the
// sum is. So those options never have to be added up.
inline fn Games.poor_moves(
  edit self,
  a: Value,
  b: Value,
  player: Player,
  deadline: Int,
) -> (u64, u64) {
  claim (old @forms.games).is_prefix_of(@forms.games)
  claim if succeeds and (old self).knows(a) and (old self).knows(b) {
    @is_sound() and can_skip((old self).game(a), (old self).game(b), player, result.0, result.1)
  }

  claim if fails TooSlow and (old self).knows(a) and (old self).knows(b) { @is_sound() }

  spec (is_valid, game_a, game_b) = (@knows(a) and @knows(b), @game(a), @game(b))
  proof options_of_value(@forms, a)
  proof options_of_value(@forms, b)
  proof skip_nothing(game_a, game_b, player)
  var poor_in_a: u64 = 0, poor_in_b: u64 = 0
  for i in 0..min(@forms.options_of(a.form, player).size, 64) {
    invariant (old @forms.games).is_prefix_of(@forms.games)
    invariant every later in i..64 { not has_bit(poor_in_a, later) }
    invariant if is_valid {
      @is_sound() and can_skip(game_a, game_b, player, poor_in_a, poor_in_b)
    }

    (a_after, a_before) = @gain(a, player, i)
    spec (known, first_mask) = (@forms.games, poor_in_a)
    proof options_of_value(@forms, b)
    for k in 0..min(@forms.options_of(b.form, player).size, 64) {
      invariant known.is_prefix_of(@forms.games) and poor_in_a == first_mask
      invariant if is_valid {
        @is_sound() and can_skip(game_a, game_b, player, poor_in_a, poor_in_b)
      }

      if ((poor_in_b >> k) & 1) == 1 { continue }
      (b_after, b_before) = @gain(b, player, k)
      if a_before.form == a.form and b_before.form == b.form { continue }

      in_a = @sum_by(a_after, b_before, deadline)
      in_b = @sum_by(a_before, b_after, deadline)
      proof if is_valid {
        compare_moves(
          game_a,
          i,
          @game(a_after),
          @game(a_before),
          game_b,
          k,
          @game(b_after),
          @game(b_before),
          player,
          @game(in_a),
          @game(in_b),
        )
        skip_one(game_a, game_b, player, poor_in_a, poor_in_b, i, k)
      }

      (first, second) = if player is :left { (in_a, in_b) } else { (in_b, in_a) }
      if @is_at_most(first, second) {
        poor_in_a |= u64(1) << i
        break
      }

      if @is_at_most(second, first) { poor_in_b |= u64(1) << k }
    }
  }

  (poor_in_a, poor_in_b)
}

// Returns two values that differ just as one of a game's options does from the game, with any terms
// that those have in common left out.
inline fn Games.gain(self, game: Value, player: Player, index: Int) -> (Value, Value) {
  claim if @knows(game) { @is_gain(game, player, index, result.0, result.1) }

  proof options_of_value(@forms, game)
  var pair = (@forms.option(game, player, index), game)
  while @forms.cancelled(pair.0, pair.1) is some(smaller) {
    invariant if @knows(game) { @is_gain(game, player, index, pair.0, pair.1) }

    pair = smaller
  }

  pair
}

// Returns the value of the same game with the players' roles swapped.
pub inline fn Games.negative(edit self, value: Value) -> Value {
  claim (old @forms.games).is_prefix_of(@forms.games)
  claim if (old self).knows(value) {
    @is_sound() and stands_for(@forms.games, result, theory.negative((old self).game(value)))
  }

  proof negative_number(@forms)
  form = if value.is_number() { forms.number_form } else { @negative_form(value) }
  proof negative_value(@forms.games, value, form)
  Value { floor: -value.ceiling, ceiling: -value.floor, form }
}

fn Games.negative_form(edit self, value: Value) -> FormId {
  claim (old @forms.games).is_prefix_of(@forms.games)
  claim if (old self).knows(value) and value.form != forms.number_form {
    @is_sound() and are_opposite(@forms.games, value.form, result)
  }

  if @negatives.get(value.form) is some(known) and known != forms.number_form { return known }

  // The mirror image of a canonical form is canonical already.
  spec (is_valid, game) = (@knows(value) and value.form != forms.number_form, @game(value))
  var left = @negated_options(value, :right)
  var right = @negated_options(value, :left)
  spec known = @forms.games
  proof if is_valid { mirror_image(known, game, left, right) }
  mirrored = @forms.store(edit left, edit right)
  proof grown(known, self)
  proof if is_valid { opposite_forms(@forms.games, value, mirrored) }

  form = mirrored.form
  @negatives.grow_to(@forms.count(), forms.number_form)
  @negatives[value.form] = form
  @negatives[form] = value.form
  form
}

inline fn Games.negated_options(edit self, value: Value, player: Player) -> List<Value> {
  claim (old @forms.games).is_prefix_of(@forms.games)
  claim if (old self).knows(value) {
    @is_sound() and negate(@forms.games, result, (old self).game(value).options(player))
  }

  spec (is_valid, options) = (@knows(value), @game(value).options(player))
  proof options_of_value(@forms, value)
  var negatives = List<Value>()
  for i in 0..@forms.options_of(value.form, player).size {
    invariant if is_valid {
      @is_sound() and negate(@forms.games, negatives, options[..i])
    }

    proof options_of_value(@forms, value)
    negatives.push(@negative(@forms.option(value, player, i)))
  }

  negatives
}

// A game that isn't a number, and may still have reversible options.
type Draft { floor: Int, ceiling: Int, probes: Probes, options: Options }

spec fn Draft.tree(self, games: [Game]) -> Game {
  theory.choice(as_games(games, @options.left), as_games(games, @options.right))
}

spec fn Draft.is_sound(self, games: [Game]) -> Bool {
  tree = @tree(games)
  forms.has_options(games, tree, @options.left, @options.right)
    and tree.floor == @floor
    and tree.ceiling == @ceiling
    and forms.is_probed(@probes, tree)
}

// The option is one that could be added to the game without changing it.
spec fn Games.can_bypass(
  self,
  game: Draft,
  player: Player,
  option: Value,
  canonical: Options,
) -> Bool {
  @knows(option)
    and @knows_all(canonical)
    and game.is_sound(@forms.games)
    and not is_as_good(@game(option), player, game.tree(@forms.games))
}

// What's been added to the player's canonical options can stand in for the replaced ones.
spec fn Games.has_bypassed(
  self,
  game: Draft,
  player: Player,
  replaced: [Game],
  before: Options,
  after: Options,
) -> Bool {
  @knows_all(after)
    and (if player is :left { after.right == before.right } else { after.left == before.left })
    and theory.is_replacement(
      @games(before, player),
      @games(after, player),
      player,
      game.tree(@forms.games),
      replaced,
    )
}

// A left option is reversible if Right has an answer to it that's at most the game itself. It's
// then replaced by Left's options after that answer. If the answer is a number, those would be
// dominated, so it does no harm that a number's options aren't stored.
fn Games.bypass_left(edit self, game: Draft, option: Value, edit canonical: Options) {
  claim if (old self).can_bypass(game, :left, option, old canonical) {
    @has_bypassed(game, :left, [@game(option)], old canonical, canonical)
  }

  spec is_valid = @can_bypass(game, :left, option, canonical)
  proof options_of_value(@forms, option)
  for i in 0..@forms.right(option.form).size {
    invariant canonical == old canonical and (not is_valid or @is_sound())

    answer = @forms.right_option(option, i)
    if not is_at_most_draft(edit @order, @forms, answer, game) { continue }
    proof options_of_value(@forms, answer)
    proof if is_valid {
      theory.reverses(game.tree(@forms.games), :left, @game(option), i)
    }

    for k in 0..@forms.left(answer.form).size {
      invariant if is_valid {
        @has_bypassed(game, :left, @game(answer).left[..k], old canonical, canonical)
      }

      @bypass_left(game, @forms.left_option(answer, k), edit canonical)
    }

    return
  }

  @offer_left(edit canonical, option)
}

fn Games.bypass_right(edit self, game: Draft, option: Value, edit canonical: Options) {
  claim if (old self).can_bypass(game, :right, option, old canonical) {
    @has_bypassed(game, :right, [@game(option)], old canonical, canonical)
  }

  spec is_valid = @can_bypass(game, :right, option, canonical)
  proof options_of_value(@forms, option)
  for i in 0..@forms.left(option.form).size {
    invariant canonical == old canonical and (not is_valid or @is_sound())

    answer = @forms.left_option(option, i)
    if not is_at_least_draft(edit @order, @forms, answer, game) { continue }
    proof options_of_value(@forms, answer)
    proof if is_valid {
      theory.reverses(game.tree(@forms.games), :right, @game(option), i)
    }

    for k in 0..@forms.right(answer.form).size {
      invariant if is_valid {
        @has_bypassed(game, :right, @game(answer).right[..k], old canonical, canonical)
      }

      @bypass_right(game, @forms.right_option(answer, k), edit canonical)
    }

    return
  }

  @offer_right(edit canonical, option)
}

spec fn can_weigh(order: Order, forms: Forms, value: Value, game: Draft) -> Bool {
  forms.is_sound()
    and order.is_sound(forms.games)
    and is_known(forms.games, value)
    and game.is_sound(forms.games)
}

fn is_at_most_draft(edit order: Order, forms: Forms, value: Value, game: Draft) -> Bool {
  claim if can_weigh(old order, forms, value, game) {
    order.is_sound(forms.games)
      and result == at_most(as_game(forms.games, value), game.tree(forms.games))
  }

  proof weighing(forms, value, game)
  proof theory.bounds_decide(as_game(forms.games, value), game.tree(forms.games))
  proof theory.bounds_decide(game.tree(forms.games), as_game(forms.games, value))
  if value.ceiling > game.ceiling or value.floor > game.floor { return false }
  if value.ceiling <= game.floor { return true }
  if forms.probes_of(value.form).exceeds(game.probes, -value.ceiling) { return false }
  if order.has_at_most(forms, game.options.right, 0, value) { return false }
  for done, option in forms.left(value.form) {
    invariant if can_weigh(old order, forms, value, game) {
      order.is_sound(forms.games)
        and not reaches(as_game(forms.games, value).left[..done], :left, game.tree(forms.games))
    }

    if is_at_least_draft(edit order, forms, option.shifted(value.ceiling), game) { return false }
  }

  true
}

fn is_at_least_draft(edit order: Order, forms: Forms, value: Value, game: Draft) -> Bool {
  claim if can_weigh(old order, forms, value, game) {
    order.is_sound(forms.games)
      and result == at_most(game.tree(forms.games), as_game(forms.games, value))
  }

  proof weighing(forms, value, game)
  proof theory.bounds_decide(as_game(forms.games, value), game.tree(forms.games))
  proof theory.bounds_decide(game.tree(forms.games), as_game(forms.games, value))
  if value.ceiling < game.ceiling or value.floor < game.floor { return false }
  if value.floor >= game.ceiling { return true }
  if game.probes.exceeds(forms.probes_of(value.form), value.ceiling) { return false }
  if order.has_at_least(forms, game.options.left, 0, value) { return false }
  for done, option in forms.right(value.form) {
    invariant if can_weigh(old order, forms, value, game) {
      order.is_sound(forms.games)
        and not reaches(as_game(forms.games, value).right[..done], :right, game.tree(forms.games))
    }

    if is_at_most_draft(edit order, forms, option.shifted(value.ceiling), game) { return false }
  }

  true
}
