// Finds the values of the positions that can arise in one island, on the graph of its moves.
import ./conflicts { Conflicts, Remains }
import ./forms { Value }
import ./games { Games, Options }
import ./memo { Memo }
import ./moves { Moves, no_moves }
import ./tiles { Player }

pub type Explorer<n> { graph: Conflicts<n>, values: Memo<Moves<n>, Value> }

pub fn Explorer.new<n>(take graph: Conflicts<n>) -> Explorer<n> {
  Explorer { graph, values: Memo.new(no_moves<n>(), forms.zero) }
}

pub fn Explorer.solved_count<n>(self) -> Int { @values.size }

// Returns the value of the whole island.
pub fn Explorer.value<n>(edit self, edit games: Games) -> Value {
  @value_of(edit games, @graph.all)
}

// Returns the value of what a first move leaves.
pub fn Explorer.option<n>(edit self, edit games: Games, move: Int) -> Value {
  @sum_of(edit games, @graph.after(@graph.all, move))
}

inline fn Explorer.sum_of<n>(edit self, edit games: Games, parts: Remains<n>) -> Value {
  var total = forms.zero, remains = parts
  while not remains.moves.is_empty() {
    island = @graph.take_island(edit remains)
    value = @value_of(edit games, island)
    total = games.sum(total, value)
  }

  total
}

inline fn Explorer.value_of<n>(edit self, edit games: Games, island: Moves<n>) -> Value {
  @values.get(island) else @try_every_move(edit games, island)
}

simd fn Explorer.try_every_move<n>(edit self, edit games: Games, island: Moves<n>) -> Value {
  var options = Options.new()
  for player in Player.all {
    island.within(@graph.moves_of(player)).each(move => {
      if not @graph.is_outdone(island, player, move) {
        option = @sum_of(edit games, @graph.after(island, move))
        games.offer(edit options, player, option)
      }
    })
  }

  value = games.reduce(options)
  @values.put(island, value)
  value
}
