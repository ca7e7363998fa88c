// Finds the mean and the temperature of a value, from its thermograph.
//
// Cooling a game taxes each move. A player's wall is their stop at each tax, as they count it, so
// it's either level or falls as fast as the tax rises. Such a line is the highest or the lowest of
// a few lines that have one bend each, and those are all that's stored.
import big { Integer }
import ./dyadic { Dyadic }
import ./forms { FormId, Forms, Value }
import ./games { TooFine }
import ./tiles { Player }

pub type Temperature = Int where 0 <= it <= dyadic.max_units

// A number has no temperature.
pub data Heat { mean: Dyadic, temperature: Dyadic? }

// Two lines that cross: one stays at `level`, and the other is `start` less the tax. In a wall, the
// bend is the higher of them, and the wall is its lowest bend. In a scaffold, which is a wall
// before it's cut off at the mean, the bend is the lower of them, and the scaffold is its highest.
data Bend { level: Integer, start: Integer }

// It's measured from its value's left stop, so it serves for all the values of one form.
data Thermograph { mean: Integer, temperature: Integer, walls: [List<Bend>; 2] }

// Each move of a game's depth can halve a mean, and an option's may be finer than the game's own.
// So the work has `extra_bits` more below the line than a Dyadic has.
type Cooler { forms: read Forms, extra_bits: Size, known: Map<FormId, Thermograph> = Map() }

fn Cooler.new(stored: read Forms, values: [Value]) -> Cooler {
  deepest = values.map(value => stored.depth(value.form)).max() else 0
  Cooler { forms: stored, extra_bits: deepest }
}

// Fails if a mean or a temperature isn't a Dyadic.
pub fn heats(stored: Forms, values: [Value]) -> List<Heat> {
  var cooler = Cooler.new(stored, values)
  values.map(value => cooler.heat(value))
}

// Returns the temperatures, rounded down, of the values and of each position that play can reach
// before its two stops are the same.
pub fn temperatures(stored: Forms, values: [Value]) -> Map<FormId, Temperature> {
  var cooler = Cooler.new(stored, values), found = Map<FormId, Temperature>()
  for value in values { cooler.cool(value) }
  for form, graph in cooler.known { found[form] = cooler.rounded_down(graph.temperature) }
  found
}

fn Cooler.heat(edit self, value: Value) -> Heat {
  if value.is_number() { return Heat { mean: value.left_stop(), temperature: none } }
  @cool(value)
  graph = @graph_of(value)
  Heat {
    mean: value.left_stop() + @narrowed(graph.mean),
    temperature: @narrowed(graph.temperature),
  }
}

fn Cooler.widened(self, units: Int) -> Integer { Integer.from_int(units).shl(@extra_bits) }

fn Cooler.rounded_down(self, number: Integer) -> Int {
  number.shr(@extra_bits).to_int() else panic("it's no larger than the board")
}

fn Cooler.narrowed(self, number: Integer) -> Int {
  units = @rounded_down(number)
  if @widened(units) != number { fail TooFine {} }
  units
}

fn Cooler.graph_of(self, value: Value) -> read Thermograph {
  @known.get(value.form) else panic("the value has been cooled")
}

fn Cooler.cool(edit self, value: Value) {
  if @known.has(value.form) { return }

  // The stops have met before there's any tax, whatever the options are.
  if value.left_stop() == value.right_stop() {
    zero = Integer.from_int(0)
    mast: List<Bend> = [Bend { level: zero, start: zero }]
    @known[value.form] = Thermograph { mean: zero, temperature: zero, walls: [mast, mast] }
    return
  }

  left = @scaffold(value, :left)
  right = @scaffold(value, :right)
  temperature = meeting_tax(left, right)
  mean = height(left, temperature)
  walls = [wall(left, mean), wall(right, mean.neg())]
  @known[value.form] = Thermograph { mean, temperature, walls }
}

// Returns what the player gets by their best move at each tax. The bends are in order of falling
// levels and rising starts, so none is hidden by another.
fn Cooler.scaffold(edit self, value: Value, player: Player) -> List<Bend> {
  var bends = List<Bend>()
  for i in 0..@forms.options_of(value.form, player).size {
    option = @forms.option(value, player, i)
    @cool(option)

    // The player gets the negative of the opponent's wall, less the tax. That swaps the two lines.
    offset = @widened(player.own(option.left_stop() - value.left_stop()))
    for bend in @graph_of(option).walls[Int(player.opponent())] {
      bends.push(Bend { level: offset.sub(bend.start), start: offset.sub(bend.level) })
    }
  }

  bends.sort_with((a, b) => {
    if a.level == b.level { is_above(a.start, b.start) } else { is_above(a.level, b.level) }
  })

  var visible = List<Bend>()
  for bend in take bends {
    if visible.last() is some(last) and not is_above(bend.start, last.start) { continue }
    visible.push(bend)
  }

  visible
}

// Returns the least tax at which the two players' scaffolds add up to no more than zero. That has
// to be so for every pair of their bends, and so for one of the four pairs of those bends' lines.
fn meeting_tax(left: [Bend], right: [Bend]) -> Integer {
  var tax = Integer.from_int(0)
  for a in left {
    for b in right {
      if a.level.add(b.level).sign() <= 0 { continue }
      one_falls = lower(a.level.add(b.start), a.start.add(b.level))
      both_fall = a.start.add(b.start).shr(1)
      tax = higher(tax, lower(one_falls, both_fall))
    }
  }

  tax
}

fn height(scaffold: [Bend], tax: Integer) -> Integer {
  var highest = scaffold[0].level.sub(tax)
  for bend in scaffold {
    highest = higher(highest, lower(bend.level, bend.start.sub(tax)))
  }

  highest
}

// A wall follows its scaffold down to the mean, and then stays there.
fn wall(scaffold: [Bend], mean: Integer) -> List<Bend> {
  var bends = List<Bend>(), start = scaffold[0].level
  for bend in scaffold {
    if not is_above(bend.level, mean) { break }
    bends.push(Bend { level: bend.level, start })
    start = bend.start
  }

  bends.push(Bend { level: mean, start })
  bends
}

fn is_above(a: Integer, b: Integer) -> Bool { a.compare(b) > 0 }

fn higher(a: Integer, b: Integer) -> Integer {
  if is_above(a, b) { a } else { b }
}

fn lower(a: Integer, b: Integer) -> Integer {
  if is_above(a, b) { b } else { a }
}
