// Which squares a pointer passed over, between two places where the browser saw it.
import extra/data_table/cells { Cell }
import ../../share/distinct { distinct }

// A place on a grid, in squares from its top left corner. It may be outside the grid.
pub data Point { x: F64, y: F64 }

// `corner` is the grid's last square.
pub fn Point.square(self, corner: Cell) -> Cell? {
  (column, line) = (try @x.floor().to_int(), try @y.floor().to_int())
  if not (0 <= column <= corner.column and 0 <= line <= corner.line) { return none }
  Cell { line, column }
}

// Floats put the two lines at a square's corner a little apart.
const rounding_error = 1e-9

// The squares that a straight line enters, in order. Touching a corner doesn't count.
pub fn squares_entered(start: Point, end: Point, corner: Cell) -> List<Cell> {
  var cuts = cuts_of(start.x, end.x, corner.column) + cuts_of(start.y, end.y, corner.line) + [1.0]
  cuts.sort_by(it => it)

  // Between two cuts, the line stays in one square.
  var points = List<Point>()
  for at in 1..cuts.size {
    if cuts[at] - cuts[at - 1] < rounding_error { continue }
    part = (cuts[at - 1] + cuts[at]) / 2.0
    points.push(Point {
      x: start.x + (end.x - start.x) * part,
      y: start.y + (end.y - start.y) * part,
    })
  }

  points.push(end)
  squares = distinct(points.filter_map(point => point.square(corner)))
  squares.filter(cell => cell != start.square(corner))
}

// How far along a move it meets each of the grid's lines on one axis, from 0 to 1.
fn cuts_of(start: F64, end: F64, last: Size) -> List<F64> {
  if start == end { return [] }
  List
    .filled_by(last + 2, edge => (F64(edge) - start) / (end - start))
    .filter(it => 0.0 <= it <= 1.0)
}
