// Works the page's grids, and reads back its grids and tables. Everything counts from 1, as it does
// on the screen.
import test_tabs { BrowserTab, css }

// ## Setting up a loom

// Puts each thread in turn on one of these shafts.
pub fn thread(tab: BrowserTab, shafts: [Int]) {
  for index, shaft in shafts { tab.click("Thread {index + 1} on shaft {shaft}") }
}

pub fn raise(tab: BrowserTab, shaft: Int, rows: [Int]) {
  for row in rows { tab.click("Raise shaft {shaft} in row {row}") }
}

// It has two wrong crossings, which raising shaft 2 in row 2 mends.
pub fn set_up_plain_miss(tab: BrowserTab) {
  thread(tab, [1, 2, 1, 2])
  raise(tab, 1, [1])
}

pub fn set_up_plain_pass(tab: BrowserTab) {
  set_up_plain_miss(tab)
  raise(tab, 2, [2])
}

// The fewest shafts, numbered in an order of the apprentice's own, with shaft 3 left empty.
pub fn set_up_twill_pass(tab: BrowserTab) {
  thread(tab, [4, 1, 2, 4])
  raise(tab, 4, [1, 3])
  raise(tab, 1, [1, 2])
  raise(tab, 2, [2, 3])
}

// ## The designer

// The label of one of its squares.
pub fn square(thread_number: Int, row: Int) -> Text { "Thread {thread_number} on top in row {row}" }

// ## Reading back

// Reads a drawn grid back as rows of # and dots.
pub fn drawing(tab: BrowserTab, selector: Str, across: Int) -> List<Text> {
  read_grid(tab, "{selector} > .square", ".on", across)
}

// The same for a grid that can be ticked.
pub fn ticks(tab: BrowserTab, selector: Str, across: Int) -> List<Text> {
  read_grid(tab, "{selector} button", "[aria-pressed=true]", across)
}

fn read_grid(tab: BrowserTab, selector: Str, if_on: Str, across: Int) -> List<Text> {
  squares = List.filled_by(tab.count(css(selector)), at => {
    Text(if tab.count(css("{selector}{if_on}:nth-child({at + 1})")) == 1 { "#" } else { "." })
  })

  squares.chunks(across).list().map(row => row.join(""))
}

// The first few cells of each row of the table, from left to right.
pub fn table_rows(tab: BrowserTab, columns: Int) -> List<Text> {
  cells = tab.texts(css("tbody :is(th, td):nth-child(-n + {columns})"))
  cells.chunks(columns).list().map(row => row.join(" | "))
}
