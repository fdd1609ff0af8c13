// The designer's ways to change a pattern's grid.
import ../../share/cloth { Cloth, max_side, min_side }

pub type Side = Int where min_side <= it <= max_side

fn sketch(threads: Side, rows: Side, is_on_top: fn(Int, Int) -> Bool) -> Cloth {
  Cloth {
    columns: List.filled_by(threads, thread => List.filled_by(rows, row => is_on_top(thread, row))),
  }
}

pub fn blank(threads: Side, rows: Side) -> Cloth { sketch(threads, rows, (_, _) => false) }

pub fn ticked(take cloth: Cloth, thread: Int, row: Int, is_on_top: Bool) -> Cloth {
  var columns = cloth.columns
  columns[thread][row] = is_on_top
  Cloth { columns }
}

// Any new squares are blank.
pub fn resized(cloth: Cloth, threads: Side, rows: Side) -> Cloth {
  sketch(threads, rows, (thread, row) => cloth.columns.get(thread)?.get(row) == true)
}

pub table Tool | label: Str | tip: Str {
  repeat       | "Repeat"   | "Double the grid, and repeat the pattern over it"
  mirror       | "Mirror"   | "Double the grid, and reflect the pattern into it"
  invert       | "Invert"   | "Swap what's on top with what's underneath"
  clear        | "Clear"    | "Untick every square"
}

pub fn Tool.applied_to(self, cloth: Cloth) -> Cloth {
  (threads, rows, columns) = (cloth.thread_count(), cloth.row_count(), cloth.columns)
  (wider, taller) = (doubled(threads), doubled(rows))
  match self {
    :repeat => sketch(wider, taller, (thread, row) => columns[thread % threads][row % rows])
    :mirror => sketch(
      wider,
      taller,
      (thread, row) => columns[reflected(thread, threads)][reflected(row, rows)],
    )
    :invert => sketch(threads, rows, (thread, row) => not columns[thread][row])
    :clear => blank(threads, rows)
  }
}

// A side that's too long to double stays as it is, since half a repeat would spoil the pattern.
fn doubled(side: Side) -> Side { Side.of(side * 2) else side }

fn reflected(at: Int, side: Int) -> Int {
  if at < side { at } else { 2 * side - 1 - at }
}

// The threads that never change sides, and so would fall out of real cloth.
pub fn unbound_threads(cloth: Cloth) -> Int {
  cloth.columns.count(column => not (column.has(true) and column.has(false)))
}
