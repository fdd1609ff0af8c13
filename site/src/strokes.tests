// Quarters of a square, so that many lines run along an edge or through a corner.
type Quarters = Int where -6 <= it <= 22

test "a line enters just the squares that small steps along it do, in order" (
  start: (Quarters, Quarters),
  end: (Quarters, Quarters),
) {
  corner = Cell { line: 2, column: 3 }
  (first, last) = (
    Point { x: F64(start.0) / 4.0, y: F64(start.1) / 4.0 },
    Point { x: F64(end.0) / 4.0, y: F64(end.1) / 4.0 },
  )

  // The count is prime, so no step but the last lands on a corner.
  steps = 1_009
  var expected = List<Cell>()
  for step in 0..=steps {
    column = (start.0 * steps + (end.0 - start.0) * step).floor_div(4 * steps)
    line = (start.1 * steps + (end.1 - start.1) * step).floor_div(4 * steps)
    if step == 0 or not (0 <= column <= 3 and 0 <= line <= 2) { continue }
    cell = Cell { line, column }
    if cell != first.square(corner) and not expected.has(cell) { expected.push(cell) }
  }

  expect squares_entered(first, last, corner) == expected
}
