// A weaver's chart. The pattern is beside the cloth that a setup weaves, with the threading under
// that cloth and the lift plan next to it.
import ../../share/cloth { Cloth, Column }
import ../../share/setup { Crossing, Setup, count_wrong, matches_at }
import ./side_scroller { SideScroller }
import ./squares { Picture, Ruler }

// The threads and the row that are picked out on both cloths.
pub data Highlight { threads: List<Int> = [], row: Int? = none }

// The threading as a grid, with a tick under each thread on the line of its shaft.
pub fn threading_grid(setup: Setup) -> List<Column> {
  setup.threading.map(own => List.filled_by(setup.lifts.size, shaft => own == shaft))
}

// A loose thread is drawn as a gap, which says more than a column of marks would.
pub fn marks(setup: Setup, pattern: Cloth) -> List<Crossing> {
  claim every mark: Crossing {
    result.has(mark)
      == (0 <= mark.thread < pattern.thread_count()
        and 0 <= mark.row < pattern.row_count()
        and setup.threading.get(mark.thread) is some(some(_))
        and not matches_at(setup, pattern, mark.thread, mark.row))
  }

  claim every later in 0..result.size {
    every earlier in 0..later { result[earlier] != result[later] }
  }

  // The loom's count is the one that the instructor will see.
  claim if setup.fits(pattern) and not setup.threading.has(none) {
    result.size == count_wrong(setup, pattern)
  }

  setup.differences(pattern).filter(crossing => setup.woven(crossing.thread) is not none)
}

// Pass `threading` and `lift_plan` to draw grids that can be ticked.
pub view Chart(
  cloth: Cloth,
  setup: Setup,
  woven_label: Str = "Woven cloth",
  highlight: Highlight = Highlight {},
  has_marks: Bool = true,
  threading: view() = view() {
    <Picture
      sheet={:threading}
      columns={threading_grid(setup)}
      aria-label={describe_threading(setup)}
    />
  },
  lift_plan: view() = view() {
    <Picture
      sheet={:lift_plan}
      columns={setup.lifts}
      aria-label="Lift plan. {describe_rows("Shaft", setup.lifts)}"
    />
  },
) {
  live threads = cloth.thread_count()
  live rows = cloth.row_count()
  live shafts = setup.lifts.size

  <SideScroller class="chart">
    <div class="sheets" style.--threads={@threads} style.--rows={@rows} style.--shafts={@shafts}>
      <div class="target">
        <h3>"Pattern"</h3>
        <Ruler class="over-cloth" count={@threads} current={highlight.threads.first()}/>
        <Ruler class="by-cloth" count={@rows} current={highlight.row} is_vertical={true}/>
        <div class="on-cloth">
          <Picture
            sheet={:cloth}
            columns={cloth.columns}
            aria-label="Pattern. {describe_rows("Thread", cloth.columns)}"
          />
          <Bands highlight={highlight}/>
        </div>
      </div>
      <div class="loom">
        <h3>{woven_label}</h3>
        <Ruler class="over-cloth" count={@threads} current={highlight.threads.first()}/>
        <Ruler class="by-cloth" count={@rows} current={highlight.row} is_vertical={true}/>
        <div class="on-cloth">
          <WovenCloth cloth={cloth} setup={setup} label={woven_label} has_marks={has_marks}/>
          <Bands highlight={highlight}/>
        </div>
        <Ruler class="by-threading" count={@shafts} is_vertical={true}/>
        <div class="on-threading">threading()</div>
        <h3 class="under-threading">"Threading " <small>"each thread's shaft"</small></h3>
        <h3 class="over-lifts">"Lifts " <small>"by row"</small></h3>
        <Ruler class="above-lifts" count={@shafts}/>
        <div class="on-lifts">lift_plan()</div>
        <Cords setup={setup}/>
      </div>
    </div>
  </SideScroller>
}

// These two say what a grid shows, for someone who can't see it.
fn describe_rows(noun: Str, columns: [Column]) -> Text {
  var sentences = List<Text>()
  for at, column in columns {
    rows = List.filled_by(column.size, row => row).filter(row => column[row])
    listed = if rows.is_empty() { "none" } else { rows.map(row => "{row + 1}").join(", ") }
    sentences.push("{noun} {at + 1} is up in rows: {listed}.")
  }

  sentences.join(" ")
}

fn describe_threading(setup: Setup) -> Text {
  shafts = setup.threading.map(own => if own is some(shaft) { "{shaft + 1}" } else { "loose" })
  "Threading: {shafts.join(", ")}"
}

view WovenCloth(cloth: Cloth, setup: Setup, label: Str, has_marks: Bool) {
  live columns = List.filled_by(cloth.thread_count(), thread => {
    setup.woven(thread) else List.filled(cloth.row_count(), false)
  })

  <Picture sheet={:cloth} columns={@columns} aria-label={label}/>
  for thread, shaft in setup.threading key thread {
    if shaft is none {
      <span class="band thread loose" style.--at={thread}></span>
    }
  }
  if not has_marks { return }
  for mark in marks(setup, cloth) key (mark.thread, mark.row) {
    <span
      class="mark"
      role="img"
      aria-label="Thread {mark.thread + 1} differs in row {mark.row + 1}"
      style.--thread={mark.thread}
      style.--row={mark.row}
    ></span>
  }
}

view Bands(highlight: Highlight) {
  for thread in highlight.threads { <span class="band thread" style.--at={thread}></span> }
  if highlight.row is some(row) { <span class="band across" style.--at={row}></span> }
}

// A cord joins each shaft's line in the threading to its column in the lift plan.
view Cords(setup: Setup) {
  <div class="cords">
    for shaft in 0..setup.lifts.size {
      <span
        class="cord"
        class.idle={not setup.threading.has(some(shaft))}
        style.--shaft={shaft}
      ></span>
    }
  </div>
}
