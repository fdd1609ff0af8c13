// The grid that an instructor ticks, with its tools.
import extra/data_table/cells { Cell }
import extra/undo
import widgets/shortcuts
import ../../share/cloth { Cloth, max_side, min_side }
import ./side_scroller { SideScroller }
import ./sketching { Side, Tool }
import ./squares { Ruler }
import ./tick_grid { Tick, TickGrid }
import ./undo_buttons { Step, UndoButtons }

pub view ClothEditor(cloth: Cloth, on.change: Cloth) {
  var history = undo.History<Cloth>.new()
  var keys = shortcuts.Listener()
  var pointed: Cell? = none

  fn change_to(changed: Cloth) {
    if changed != cloth { @history.record(cloth) }
    on.change(changed)
  }

  fn tick(ticked: Tick) {
    Tick { squares, is_on, begins_stroke } = ticked
    var changed = copy cloth
    for cell in squares {
      changed = sketching.ticked(changed, cell.column, cell.line, is_on)
    }

    if begins_stroke { change_to(changed) } else { on.change(changed) }
  }

  fn go(step: Step) {
    var changed = copy cloth
    if step is :undo { @history.undo(edit changed) } else { @history.redo(edit changed) }
    on.change(changed)
  }

  <div
    class="stack"
    on.keydown={if @keys.press(event, undo_buttons.commands) is some(step) { go(step) }}
  >
    <div class="row tools">
      <SidePicker
        label="Threads"
        side={cloth.thread_count()}
        on.pick={change_to(sketching.resized(cloth, value, cloth.row_count()))}
      />
      <SidePicker
        label="Rows"
        side={cloth.row_count()}
        on.pick={change_to(sketching.resized(cloth, cloth.thread_count(), value))}
      />
      <div class="row end buttons">
        for tool in Tool.all {
          changed = tool.applied_to(cloth)
          <button
            type="button"
            class="ghost"
            data-tip={tool.tip}
            disabled={changed == cloth}
            on.click={change_to(changed)}
          >
            {tool.label}
          </button>
        }
        <UndoButtons
          can_undo={@history.can_undo()}
          can_redo={@history.can_redo()}
          on.step={go(value)}
        />
      </div>
    </div>
    <SideScroller class="paper">
      <div class="ruled" style.--threads={cloth.thread_count()}>
        <Ruler class="top" count={cloth.thread_count()} current={@pointed?.column}/>
        <Ruler count={cloth.row_count()} current={@pointed?.line} is_vertical={true}/>
        <TickGrid
          sheet={:cloth}
          columns={cloth.columns}
          aria-label="Pattern"
          on.tick={tick(value)}
          on.point={@pointed = value}
        />
      </div>
    </SideScroller>
  </div>
}

view SidePicker(label: Str, side: Side, on.pick: Side) {
  <label class="side">
    {label}
    <select value={side} on.change={on.pick(value)}>
      for choice in min_side..=max_side { <option value={choice}>"{choice}"</option> }
    </select>
  </label>
}
