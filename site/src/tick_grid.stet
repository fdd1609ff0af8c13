// A grid of squares to tick, by clicking, by dragging over them, or with the arrows and Space.
import page
import extra/data_table/cells { Cell }
import ../../share/cloth { Column }
import ./squares { Sheet, Square }
import ./strokes { Point }

// A drag sends a Tick for each move, with the squares that it entered, in order. Only the first
// begins a stroke.
pub data Tick { squares: List<Cell>, is_on: Bool, begins_stroke: Bool }

// What a drag sets the squares to, and where its pointer was last seen.
data Stroke { is_on: Bool, tip: Point }

// `pointer` is an event on that square's button, which hears the whole of a drag that began there.
fn point_of(pointer: PointerEvent, cell: Cell) -> Point {
  Point {
    x: F64(cell.column) + pointer.x / pointer.width,
    y: F64(cell.line) + pointer.y / pointer.height,
  }
}

pub view TickGrid(sheet: Sheet, columns: [Column], on.tick: Tick, on.point: Cell?, ...div) {
  var id = page.uuid()
  var last_focused = Cell { line: 0, column: 0 }
  var is_touch = false
  var stroke: Stroke? = none

  live corner = Cell { line: columns[0].size - 1, column: columns.size - 1 }

  // The Tab key stops at only one square. The grid may have shrunk since that had the focus.
  live tab_stop = Cell {
    line: min(@last_focused.line, @corner.line),
    column: min(@last_focused.column, @corner.column),
  }

  task end_drag {
    run while @stroke is not none

    await Window.wait_for(["pointerup", "pointercancel", "blur"])
    @stroke = none
  }

  fn flip(cell: Cell) -> Bool {
    is_on = not columns[cell.column][cell.line]
    on.tick(Tick { squares: [cell], is_on, begins_stroke: true })
    is_on
  }

  fn drag_to(tip: Point) {
    last = @stroke else return
    @stroke = Stroke { ..last, tip }
    on.point(tip.square(@corner))
    squares = strokes.squares_entered(last.tip, tip, @corner)
    if not squares.is_empty() {
      on.tick(Tick { squares, is_on: last.is_on, begins_stroke: false })
    }
  }

  fn move_focus(key: KeyEvent) {
    move = cells.move_for(key.key, key.ctrl or key.meta, false) else return
    key.prevent_default()
    next = @tab_stop.after(move, @corner, 4)
    Window.focus("square-{@id}-{next.column}-{next.line}")
  }

  <div
    class="squares {sheet.name}"
    role="group"
    style.--across={columns.size}
    on.keydown={move_focus(event)}
    on.focusout={on.point(none)}
    on.pointerleave={on.point(none)}
    ...
  >
    for line in 0..=@corner.line {
      for column, ticks in columns key column {
        cell = Cell { line, column }
        <button
          type="button"
          id="square-{@id}-{column}-{line}"
          class="plain"
          aria-label={sheet.name_of(cell)}
          aria-pressed={ticks[line]}
          tabindex={if cell == @tab_stop { 0 } else { -1 }}
          on.focus={
            @last_focused = cell
            on.point(cell)
          }
          on.pointerenter={on.point(cell)}
          // A mouse ticks as it's pressed, so that it can drag. A finger ticks when it's lifted, so
          // that it can still scroll.
          on.pointerdown={
            @is_touch = event.touch
            if not event.touch and event.button == 0 {
              @stroke = Stroke { is_on: flip(cell), tip: point_of(event, cell) }
            }
          }
          on.pointermove={drag_to(point_of(event, cell))}
          on.click={if event.click_count == 0 or @is_touch { _ = flip(cell) }}
        >
          <Square sheet={sheet} cell={cell} is_on={ticks[line]}/>
        </button>
      }
    }
  </div>
}
