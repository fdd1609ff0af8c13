// The squared paper that patterns and setups are drawn on. Its styles are in site/style.css.
import extra/data_table/cells { Cell }
import ../../share/cloth { Column }

// What a grid is of. A cloth has threads across and rows down, a threading has threads across and
// shafts down, and a lift plan has shafts across and rows down.
pub type Sheet = cloth | threading | lift_plan

pub fn Sheet.name_of(self, cell: Cell) -> Text {
  (across, down) = (cell.column + 1, cell.line + 1)
  match self {
    :cloth => "Thread {across} on top in row {down}"
    :threading => "Thread {across} on shaft {down}"
    :lift_plan => "Raise shaft {across} in row {down}"
  }
}

pub view Square(sheet: Sheet, cell: Cell, is_on: Bool, ...span) {
  live shaft: Int? = match sheet {
    :cloth => none
    :threading => cell.line
    :lift_plan => cell.column
  }

  <span class="square" class.on={is_on} style.--shaft={@shaft} ...>
    if is_on and @shaft is some(shaft) { "{shaft + 1}" }
  </span>
}

// A grid that's only to look at.
pub view Picture(sheet: Sheet, columns: [Column], ...div) {
  <div class="squares {sheet.name}" role="img" style.--across={columns.size} ...>
    for line in 0..columns[0].size {
      for column, ticks in columns key column {
        <Square sheet={sheet} cell={Cell { line, column }} is_on={ticks[line]}/>
      }
    }
  </div>
}

// The numbers along one edge of a grid.
pub view Ruler(count: Int, current: Int? = none, is_vertical: Bool = false, ...div) {
  <div class="ruler" class.vertical={is_vertical} aria-hidden="true" ...>
    for at in 0..count { <span class.current={current == at}>"{at + 1}"</span> }
  </div>
}
