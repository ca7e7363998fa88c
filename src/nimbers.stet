// Solves an island in which both players have the same moves, so that every value is a nimber.
//
// A search for a winner is no help there, so nearly every position has to be solved. To make that
// cheap, the island is cut in two where it's narrow. Each half has only thousands of states, and a
// position is a pair of them. The nimbers then fill a dense table, a byte each and a row at a time,
// with no flood fill and no hashing.
import ./conflicts { Conflicts, Remains }
import ./halves { Half, Nimber, Step, Strays }

// A table with more cells than this isn't worth its memory.
pub const usual_limit = 1 << 28

// The island's nimber, and the one that each move leaves.
pub data Nimbers { whole: Nimber, options: List<Nimber>, solved: Int }

// Returns none if the table would have more than `limit` cells, or a nimber is too large for it.
pub fn solve(graph: Conflicts<1>, limit: Int) -> Nimbers? {
  cut = halves.cut(graph)
  if cut.likely_cells > limit { return none }
  var strays = Strays.new()
  var tall = Half.new(graph, cut.larger), wide = Half.new(graph, graph.all.without(cut.larger))
  row = try tall.state_of(graph, edit strays, tall.all)
  column = try wide.state_of(graph, edit strays, wide.all)
  if tall.size() * wide.size() > limit { return none }

  cells = try filled(tall, wide)
  var options = List<Nimber>()
  for move in 0..graph.all.count() {
    after = graph.all.without(graph.overlapping(move))
    first = try tall.state_of(graph, edit strays, after.within(tall.all))
    second = try wide.state_of(graph, edit strays, after.within(wide.all))
    options.push(nimber_at(cells, wide.size(), first, second))
  }

  Nimbers { whole: nimber_at(cells, wide.size(), row, column), options, solved: cells.size }
}

inline fn nimber_at(cells: [u8], width: Size, row: Step, column: Step) -> Nimber {
  Nimber(cells[Int(row.state) * width + column.state] ^ row.nimber ^ column.nimber)
}

// Each state comes after all that it can lead to, so the table is filled in reading order.
simd fn filled(tall: Half, wide: Half) -> List<u8>? {
  width = wide.size()
  var cells = List.filled(tall.size() * width, u8(0)), seen = List.filled(width, u32(0))
  var shifts = List.filled(tall.blow_count(), Step { state: 0, nimber: 0 })
  for row in 0..tall.size() {
    seen.fill(0)
    for step in tall.quiet_steps(row) {
      mark(edit seen, cells[Int(step.state) * width..][..width], step.nimber)
    }

    for (blow, step) in tall.striking_steps(row) {
      mark_struck(
        edit seen,
        cells[Int(step.state) * width..][..width],
        step.nimber,
        wide.struck(blow),
      )
    }

    for blow in 0..shifts.size { shifts[blow] = tall.struck(blow)[row] }
    start = row * width
    for column in 0..width {
      var marks = seen[column]
      for step in wide.quiet_steps(column) { marks |= bit(cells[start + step.state] ^ step.nimber) }

      for (blow, step) in wide.striking_steps(column) {
        shift = shifts[blow]
        marks |= bit(cells[Int(shift.state) * width + step.state] ^ shift.nimber ^ step.nimber)
      }

      if marks == u32.max_value() { return none }
      cells[start + column] = u8((~marks).trailing_zeros())
    }
  }

  cells
}

// Every cell is a Nimber, so the mask changes nothing. It lets the loops be vectorized.
inline fn bit(nimber: u8) -> u32 { u32(1) << (nimber & 31) }

inline fn mark(edit seen: [u32], row: [u8], nimber: Nimber) {
  require row.size == seen.size

  for column in 0..seen.size { seen[column] |= bit(row[column] ^ nimber) }
}

inline fn mark_struck(edit seen: [u32], row: [u8], nimber: Nimber, struck: [Step]) {
  require struck.size == seen.size

  for column, step in struck { seen[column] |= bit(row[step.state] ^ step.nimber ^ nimber) }
}
