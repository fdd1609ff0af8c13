test "a drawing is read into a column for each thread" {
  cloth = Cloth.drawn(["##.", ".#."])
  expect cloth.columns == [[true, false], [true, true], [false, false]]
  expect (cloth.thread_count(), cloth.row_count()) == (3, 2)
}

fn blank_grid(threads: Size, rows: Size) -> List<Column> {
  List.filled(threads, List.filled(rows, false))
}

test "a grid has 2 to 16 threads, which all have the same 2 to 16 rows" {
  expect is_small_grid(blank_grid(each(2, 16), each(2, 16)))
  expect not is_small_grid(blank_grid(each(0, 1, 17), 4))
  expect not is_small_grid(blank_grid(4, each(0, 1, 17)))
  expect not is_small_grid(blank_grid(2, 4) + blank_grid(1, 3))
}
