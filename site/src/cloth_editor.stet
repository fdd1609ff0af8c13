// The grid that an instructor ticks, with its tools.
import extra/data_table/cells { Cell }
import ../../share/cloth { Cloth, max_side, min_side }
import ./side_scroller { SideScroller }
import ./sketching { Side, Tool }
import ./squares { Ruler }
import ./tick_grid { Tick, TickGrid }
import ./undo_history { UndoButtons, undo_history }

pub view ClothEditor(cloth: Cloth, on.change: Cloth) {
  var pointed: Cell? = none

  live history = undo_history(cloth, on.change: on.change(value))

  fn tick(ticked: Tick) {
    Tick { squares, is_on, begins_stroke } = ticked
    var changed = copy cloth
    for cell in squares {
      changed = sketching.ticked(changed, cell.column, cell.line, is_on)
    }

    @history.change_to(changed, is_new_step: begins_stroke)
  }

  <div class="stack" on.keydown={@history.press(event)}>
    <div class="row tools">
      <SidePicker
        label="Threads"
        side={cloth.thread_count()}
        on.pick={@history.change_to(sketching.resized(cloth, value, cloth.row_count()))}
      />
      <SidePicker
        label="Rows"
        side={cloth.row_count()}
        on.pick={@history.change_to(sketching.resized(cloth, cloth.thread_count(), value))}
      />
      <div class="row end buttons">
        for tool in Tool.all {
          changed = tool.applied_to(cloth)
          <button
            type="button"
            class="ghost"
            data-tip={tool.tip}
            disabled={changed == cloth}
            on.click={@history.change_to(changed)}
          >
            {tool.label}
          </button>
        }
        <UndoButtons history={@history}/>
      </div>
    </div>
    <SideScroller class="paper">
      <div class="ruled" style.--threads={cloth.thread_count()}>
        <Ruler class="top" count={cloth.thread_count()} current={@pointed?.column}/>
        <Ruler count={cloth.row_count()} current={@pointed?.line} is_vertical={true}/>
        <TickGrid
          sheet={:cloth}
          columns={cloth.columns}
          aria-label="Pattern"
          on.tick={tick(value)}
          on.point={@pointed = value}
        />
      </div>
    </SideScroller>
  </div>
}

view SidePicker(label: Str, side: Side, on.pick: Side) {
  <label class="side">
    {label}
    <select value={side} on.change={on.pick(value)}>
      for choice in min_side..=max_side { <option value={choice}>"{choice}"</option> }
    </select>
  </label>
}
