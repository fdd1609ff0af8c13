// A drag sets every square that it crosses and no other, however far the pointer goes in one move.
import test_tabs { BrowserTab, css }
import server/scenarios
import ../helpers/accounts { invited, signed_in }
import ../helpers/screens { ticks }
import ../helpers/steps { plain_weave_id }
import ../main { play }

with scenarios, test_tabs

// Where the pointer is seen, in squares across and down from the middle of the first.
const paths: List<List<(Int, Int)>> = [
  [(3, 1), (0, 1)],
  [(2, 3), (2, 0)],
  [(0, 0), (3, 3)],
  [(3, 0), (0, 3)],
  [(0, 1), (3, 3)],
  [(2, 3), (1, -1)],
  [(0, 0), (3, 0), (3, 3), (0, 3), (0, 0)],
  [(1, 2), (9, 2)],                    // It's let go outside the grid.
  [(0, 0), (-2, 0), (-2, 3), (1, 3)],  // It leaves, and comes back further down.
]

// What a pointer that crept along the path would have been over, in order.
fn crept_over(path: [(Int, Int)]) -> List<(Int, Int)> {
  var squares = List<(Int, Int)>()
  for leg in 1..path.size {
    (start, end) = (path[leg - 1], path[leg])
    for step in 0..=101 {
      across = (start.0 * 202 + (end.0 - start.0) * step * 2 + 101).floor_div(202)
      down = (start.1 * 202 + (end.1 - start.1) * step * 2 + 101).floor_div(202)
      squares.push((across, down))
    }
  }

  squares
}

fn drag(tab: BrowserTab, grid: Str, path: [(Int, Int)]) {
  first = css("{grid} button:first-child")
  side = tab.bounding_box(first).width
  for at, (across, down) in path {
    tab.point_at(css(grid), (F64(across) + 0.5) * side, (F64(down) + 0.5) * side)
    if at == 0 { tab.pointer_down() }
  }

  tab.pointer_up()
}

fn expect_drags_to_set(tab: BrowserTab, grid: Str, across: Int, is_on: Bool = true) {
  before = ticks(tab, grid, across)
  for path in paths {
    crossed = crept_over(path).filter(it => 0 <= it.1 < before.size)
    expected = List.filled_by(before.size, line => {
      List
        .filled_by(across, column => {
          // A thread is on one shaft, which is the last that it was dragged over.
          is_set = if grid == ".threading" {
            crossed.last_where(it => it.0 == column) == (column, line)
          } else {
            crossed.has((column, line))
          }

          Text(if is_set == is_on { "#" } else { "." })
        })
        .join("")
    })

    drag(tab, grid, path)
    expect ticks(tab, grid, across) == expected
    tab.click("Undo")
    expect ticks(tab, grid, across) == before
  }
}

test "in the designer, a drag ticks or unticks just what it crosses, as one Undo" {
  set_time_limit(2m)
  play(() => {
    tab = signed_in("admin").open_tab("/patterns/new")
    is_on = each(true, false)
    if not is_on { tab.click("Invert") }
    expect_drags_to_set(tab, ".paper .cloth", 8, is_on: is_on)
  })
}

test "at the loom, a drag ticks just what it crosses, as one Undo" {
  set_time_limit(2m)
  play(() => {
    tab = invited("ann").open_tab("/patterns/{plain_weave_id(signed_in("admin"))}")
    (grid, across) = each((".lift_plan", 4), (".threading", 6))
    expect_drags_to_set(tab, grid, across)
  })
}
