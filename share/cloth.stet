// A piece of cloth, as the grid of its crossings. Threads run lengthwise, and rows run across.
// Both count from 0 in the code, and from 1 on the screen.

pub const min_side = 2
pub const max_side = 16

// One thread's way through the cloth. It's true in each row where the thread lies on top.
pub type Column = List<Bool>

pub data Cloth { columns: List<Column> }
  where is_small_grid(columns), "A pattern needs 2 to 16 threads and 2 to 16 rows."

fn is_small_grid(columns: [Column]) -> Bool {
  min_side <= columns.size <= max_side
    and min_side <= columns[0].size <= max_side
    and columns.all(column => column.size == columns[0].size)
}

pub fn Cloth.thread_count(self) -> Size { @columns.size }
pub fn Cloth.row_count(self) -> Size { @columns[0].size }

// Reads rows such as "#.#." and ".#.#", where # is a thread that lies on top.
pub fn Cloth.drawn(rows: [Str]) -> Cloth {
  Cloth { columns: List.filled_by(rows[0].size, thread => rows.map(row => row[thread] == '#')) }
}
