// The loom, where someone works out a setup and watches the cloth that it weaves.
import icons { Icon }
import ../../share/cloth { Cloth }
import ../../share/setup { Setup, max_shafts }
import ../../share/terms { Terms }
import ./chart { Chart, Highlight, threading_grid }
import ./hints { hint_for }
import ./kept_setup { kept_setup }
import ./loom_work
import ./outcome { Outcome }
import ./tick_grid { Tick, TickGrid }
import ./undo_history { UndoButtons, undo_history }

// `buttons` go beside the outcome. Under `terms` the loom gives no help, and `status` takes the
// outcome's place.
pub view Workbench(
  pattern_id: Text,
  cloth: Cloth,
  last_handed_in: Setup?,
  terms: Terms? = none,
  status: view() = view() {},
  buttons: view(Setup),
) {
  var wants_hint = false
  var pointed = Highlight {}

  live most_shafts: Int = terms?.shafts else max_shafts
  live kept =
    kept_setup(pattern_id, cloth, @most_shafts, last_handed_in, on.outside_change: @history.clear())
  live bare = loom_work.bare_loom(cloth, most_shafts: @most_shafts)
  live setup = @kept.value else @bare
  live history = undo_history(@setup, on.change: keep(value))
  live has_help = terms is none
  live hint = if @has_help { hint_for(@setup, cloth) } else { none }
  live highlight = if @wants_hint and @hint is some(hint) {
    Highlight { threads: hint.threads(), row: hint.row() }
  } else {
    @pointed
  }

  fn keep(changed: Setup) {
    @kept.set(changed)
    @wants_hint = false  // Each hint has to be asked for, or they'd do all the work.
  }

  fn thread(tick: Tick) {
    var changed = copy @setup
    for cell in tick.squares {
      changed = loom_work.threaded(changed, cell.column, cell.line, tick.is_on)
    }

    @history.change_to(changed, is_new_step: tick.begins_stroke)
  }

  fn lift(tick: Tick) {
    var changed = copy @setup
    for cell in tick.squares {
      changed = loom_work.lifted(changed, cell.column, cell.line, tick.is_on)
    }

    @history.change_to(changed, is_new_step: tick.begins_stroke)
  }

  <div
    class="card stack full-bleed workbench"
    class.sitting={not @has_help}
    on.keydown={@history.press(event)}
  >
    <div class="row">
      <ShaftStepper setup={@setup} most={@most_shafts} on.change={@history.change_to(value)}/>
      <div class="row end tools">
        <button class="ghost" disabled={@setup == @bare} on.click={@history.change_to(@bare)}>
          "Start over"
        </button>
        <UndoButtons history={@history}/>
      </div>
    </div>
    <Chart
      cloth={cloth}
      setup={@setup}
      woven_label="Your cloth"
      highlight={@highlight}
      has_marks={@has_help}
    >
      view threading() {
        <TickGrid
          sheet={:threading}
          columns={threading_grid(@setup)}
          aria-label="Threading"
          on.tick={thread(value)}
          on.point={@pointed = Highlight {
            threads: if value is some(cell) { [cell.column] } else { [] },
          }}
        />
      }
      view lift_plan() {
        <TickGrid
          sheet={:lift_plan}
          columns={@setup.lifts}
          aria-label="Lift plan"
          on.tick={lift(value)}
          on.point={@pointed = Highlight { row: value?.line }}
        />
      }
    </Chart>
    <div class="row result">
      <div class="message">
        if @wants_hint and @hint is some(hint) {
          <p class="alert warning hint" role="status">
            <Icon name={icons.lightbulb}/>
            {hint.advice(cloth)}
          </p>
        } else if @has_help {
          <Outcome cloth={cloth} setup={@setup}/>
        } else {
          status()
        }
      </div>
      <div class="row end">
        if @has_help {
          <button
            class="ghost"
            aria-pressed={@wants_hint}
            disabled={@hint is none}
            on.click={@wants_hint = not @wants_hint}
          >
            <Icon name={icons.lightbulb}/>
            "Hint"
          </button>
        }
        buttons(@setup)
      </div>
    </div>
  </div>
}

view ShaftStepper(setup: Setup, most: Int, on.change: Setup) {
  live count = setup.lifts.size

  <div class="row stepper">
    <button
      class="icon"
      aria-label="Remove a shaft"
      disabled={@count == 1}
      on.click={on.change(loom_work.with_one_shaft_fewer(setup))}
    >
      <Icon name={icons.minus}/>
    </button>
    <span>{@count.with_noun("shaft", "shafts")}</span>
    <button
      class="icon"
      aria-label="Add a shaft"
      disabled={@count == most}
      on.click={on.change(loom_work.with_one_more_shaft(setup))}
    >
      <Icon name={icons.plus}/>
    </button>
  </div>
}
