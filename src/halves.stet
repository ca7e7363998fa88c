// Cuts an impartial island in two, and lists the states that each half can be in.
//
// The halves only affect each other by blows. A blow is a set of one half's moves that some move in
// the other half overlaps.
import ./conflicts { Conflicts, Remains }
import ./memo { Memo }
import ./moves { Moves, no_moves, only }

// The number n of the game *n. A set of these fits in a u32.
pub type Nimber = u8 where it < 32

// Grows a half from each move in turn, always by the move that adds least to its border.
pub simd fn larger_half(graph: Conflicts<1>) -> Moves<1> {
  count = graph.all.count()
  var best = graph.all, least_cost = Int.max_value()
  for seed in 0..count {
    var half = only<1>(seed), near = graph.overlapping(seed)
    for size in 2..=count * 3 / 4 {
      var next = 0, least_border = Int.max_value()
      near.without(half).each(move => {
        overlapping = graph.overlapping(move)
        border = overlapping.count() - 2 * overlapping.within(half).count()
        if border < least_border { (next, least_border) = (move, border) }
      })

      (half, near) = (half.plus(only<1>(next)), near.plus(graph.overlapping(next)))
      if 4 * size < count { continue }
      rest = graph.all.without(half)
      (first, second) = (likely_states(graph, half, rest), likely_states(graph, rest, half))

      // A state takes as long to list as this many cells take to fill.
      cost = first * second + 600 * (first + second)
      if cost >= least_cost { continue }
      least_cost = cost
      best = if first > second { half } else { rest }
    }
  }

  best
}

// The states roughly double with every two moves, and with every blow that the half can take. This
// only ranks the cuts of one island, since it can be thousands of times too high.
inline fn likely_states(graph: Conflicts<1>, half: Moves<1>, rest: Moves<1>) -> Int {
  var blows = 0, last = no_moves<1>()
  rest.each(move => {
    blow = graph.overlapping(move).within(half)
    blows += Int(not blow.is_empty() and blow != last)
    last = if blow.is_empty() { last } else { blow }
  })

  power = min(half.count() + 2 * blows, 60)
  ((2 + (power & 1)) << (power / 2)) / 32 + 1
}

// The nimbers of the islands that have broken off the halves.
pub type Strays { known: Memo<Moves<1>, Nimber> }

pub fn Strays.new() -> Strays { Strays { known: Memo.new(no_moves<1>(), Nimber(0)) } }

inline fn Strays.sum_of(edit self, graph: Conflicts<1>, parts: Remains<1>) -> Nimber? {
  var remains = parts, total: Nimber = 0
  while not remains.moves.is_empty() {
    island = graph.take_island(edit remains)
    total ^= @known.get(island) else try @solve(graph, island)
  }

  total
}

// A game's nimber is the least that none of its options has.
simd fn Strays.solve(edit self, graph: Conflicts<1>, island: Moves<1>) -> Nimber? {
  var seen: u32 = 0
  for move in island.listed() {
    seen |= u32(1) << try @sum_of(graph, graph.after(island, move))
  }

  nimber = try Nimber.of((~seen).trailing_zeros())
  @known.put(island, nimber)
  nimber
}

// A state of a half, and the sum of the islands that broke off on the way to it.
pub data Step { state: u16, nimber: Nimber }

// A state is a set of moves that are all joined to the border. Sets that lead to the same states in
// the same ways share a number, which is higher than the numbers of those states.
pub type Half {
  pub readonly all: Moves<1>,
  border: Moves<1>,
  blows_taken: List<Moves<1>>,
  blows_dealt: List<u8?>,  // by move, as a place in the other half's `blows_taken`
  by_moves: Memo<Moves<1>, u16>,
  by_hash: Memo<u64, u16>,
  states: List<State>,
  quiet: List<Step>,
  striking: List<(u8, Step)>,
  after_blows: List<List<Step>>,  // by blow, and then by state
  pending: List<u32> = [],  // a stack, with the packed steps of each state that's being listed
}

// Where a state's steps end in the two lists. They start where the last state's end.
data State { quiet_end: u32, striking_end: u32 }

fn blows(graph: Conflicts<1>, from: Moves<1>, on: Moves<1>) -> List<Moves<1>> {
  var found = List<Moves<1>>()
  from.each(move => {
    blow = graph.overlapping(move).within(on)
    if not blow.is_empty() { _ = found.push_unique(blow) }
  })

  found
}

// It starts with just state 0, which has no moves.
pub fn Half.new(graph: Conflicts<1>, all: Moves<1>) -> Half {
  other = graph.all.without(all)
  (taken, dealt) = (blows(graph, other, all), blows(graph, all, other))
  var border = no_moves<1>()
  for blow in taken { border = border.plus(blow) }
  Half {
    all,
    border,
    blows_taken: taken,
    blows_dealt: List.filled_by(graph.all.count(), move => {
      dealt.find(graph.overlapping(move).within(other)).map(blow => u8(blow))
    }),
    by_moves: Memo.new(no_moves<1>(), u16(0)),
    by_hash: Memo.new(u64(0), u16(0)),
    states: List.filled(2, State { quiet_end: 0, striking_end: 0 }),
    quiet: [],
    striking: [],
    after_blows: taken.map(_ => List.filled(1, Step { state: 0, nimber: 0 })),
  }
}

pub fn Half.size(self) -> Size { @states.size - 1 }

pub fn Half.blow_count(self) -> Size { @blows_taken.size }

// The moves that leave the other half alone.
pub inline fn Half.quiet_steps(self, state: Int) -> [Step] {
  @quiet[@states[state].quiet_end..@states[state + 1].quiet_end]
}

// The other moves, each with the blow that it deals.
pub inline fn Half.striking_steps(self, state: Int) -> [(u8, Step)] {
  @striking[@states[state].striking_end..@states[state + 1].striking_end]
}

// What a blow does to each state.
pub inline fn Half.struck(self, blow: Int) -> [Step] { @after_blows[blow] }

// Sorts the states into layers, so that each leads only to states in earlier layers.
pub fn Half.layers(self) -> List<List<u16>> {
  var depths = List<Int>(), layers = List<List<u16>>()
  for state in 0..@size() {
    var depth = 0
    for step in @quiet_steps(state) { depth = max(depth, depths[step.state] + 1) }
    for (_, step) in @striking_steps(state) { depth = max(depth, depths[step.state] + 1) }
    for after in @after_blows {
      if after[state].state != state { depth = max(depth, depths[after[state].state] + 1) }
    }

    depths.push(depth)
    layers.grow_to(depth + 1, [])
    layers[depth].push(u16(state))
  }

  layers
}

// Lists the state if it's new, with all that it leads to. Returns none if there are too many.
pub inline fn Half.state_of(
  edit self,
  graph: Conflicts<1>,
  edit strays: Strays,
  moves: Moves<1>,
) -> Step? {
  if @by_moves.get(moves) is some(state) { return Step { state, nimber: 0 } }
  joined = graph.flooded(moves, @border)
  nimber = try strays.sum_of(graph, Remains.of(moves.without(joined)))
  if joined.is_empty() { return Step { state: 0, nimber } }
  Step { state: @by_moves.get(joined) else try @list(graph, edit strays, joined), nimber }
}

// A step is packed with its blow plus 1 above it, or 0 if it's quiet.
inline fn packed(step: Step, blow: u8?) -> u32 {
  (u32(blow.map(number => number + 1) else 0) << 24) | (u32(step.nimber) << 16) | step.state
}

inline fn unpacked(word: u32) -> Step {
  Step { state: u16.wrap(word), nimber: u8((word >> 16) & 31) }
}

// Stands for the state itself, after a blow that misses it.
const unmoved: u16 = u16.max_value()

simd fn Half.list(edit self, graph: Conflicts<1>, edit strays: Strays, moves: Moves<1>) -> u16? {
  start = @pending.size
  for blow in 0..@blows_taken.size {
    after = moves.without(@blows_taken[blow])
    step = if after == moves {
      Step { state: unmoved, nimber: 0 }
    } else {
      try @state_of(graph, edit strays, after)
    }

    @pending.push(packed(step, none))
  }

  middle = @pending.size
  for move in moves.listed() {
    word = packed(
      try @state_of(graph, edit strays, moves.without(graph.overlapping(move))),
      @blows_dealt[move],
    )

    // The moves' steps are kept in order, and without repeats.
    var at = @pending.size
    if @pending[middle..].has(word) { continue }
    @pending.push(word)
    while at > middle and @pending[at - 1] > word {
      @pending[at] = @pending[at - 1]
      at -= 1
    }

    @pending[at] = word
  }

  state = try @number(start)
  @pending.truncate(start)
  @by_moves.put(moves, state)
  state
}

// Returns the number of the state whose steps are pending, storing it if it's new.
inline fn Half.number(edit self, start: Int) -> u16? {
  var key: u64 = 0
  for word in @pending[start..] { key = memo.hash(key ^ word) +% 1 }

  // Keys are odd, so never 0. If two states have the same hash, the later takes the next key.
  key |= 1
  while @by_hash.get(key) is some(state) {
    if @has_steps(state, @pending[start..]) { return state }
    key = key +% 2
  }

  if @size() >= unmoved { return none }
  state = u16(@size())
  for at in start..@pending.size {
    (word, blow) = (@pending[at], at - start)
    step = unpacked(word)
    if blow < @blows_taken.size {
      @after_blows[blow].push(if step.state == unmoved { Step { state, nimber: 0 } } else { step })
    } else if word >> 24 == 0 {
      @quiet.push(step)
    } else {
      @striking.push((u8(word >> 24) - 1, step))
    }
  }

  @states.push(State { quiet_end: u32(@quiet.size), striking_end: u32(@striking.size) })
  @by_hash.put(key, state)
  state
}

fn Half.has_steps(self, state: u16, words: [u32]) -> Bool {
  (quiet, striking, blows_taken) = (@quiet_steps(state), @striking_steps(state), @blows_taken.size)
  if words.size != blows_taken + quiet.size + striking.size { return false }
  for blow, after in @after_blows {
    step = after[state]
    if words[blow]
        != packed(if step.state == state { Step { ..step, state: unmoved } } else { step }, none) {
      return false
    }
  }

  for i, step in quiet {
    if words[blows_taken + i] != packed(step, none) { return false }
  }

  for i, (blow, step) in striking {
    if words[blows_taken + quiet.size + i] != packed(step, blow) { return false }
  }

  true
}
