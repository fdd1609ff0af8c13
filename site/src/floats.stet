// A float is a stretch of thread that stays on top of the cloth.
import ../../share/cloth { Cloth }

pub data Float { thread: Int, first_row: Int, last_row: Int }

// The floats in a piece of this size, over which the pattern repeats.
pub fn floats_in(pattern: Cloth, threads: Int, rows: Int) -> List<Float> {
  var floats = List<Float>()
  for thread in 0..threads {
    column = pattern.columns[thread % pattern.thread_count()]
    var first_row = 0
    for row in 0..=rows {
      if row < rows and column[row % column.size] { continue }
      if first_row < row { floats.push(Float { thread, first_row, last_row: row - 1 }) }
      first_row = row + 1
    }
  }

  floats
}

test "a float runs on from one repeat into the next, and to the edge of the piece" {
  floats = floats_in(Cloth.drawn(["#.", "..", "#."]), 3, 6)
  expect floats.map(it => (it.thread, it.first_row, it.last_row))
    == [(0, 0, 0), (0, 2, 3), (0, 5, 5), (2, 0, 0), (2, 2, 3), (2, 5, 5)]
}
