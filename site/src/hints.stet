// Finds the next thing worth looking at in a setup. A hint points, and leaves the change to the
// apprentice.
import ../../share/cloth { Cloth }
import ../../share/setup { Setup }

pub type Hint =
  | clash(Pair)  // They share a shaft, but their columns in the pattern differ.
  | loose(thread: Int)
  | wrong_lift(thread: Int, row: Int)
  | twins(Pair)  // Their columns are the same, but they're on different shafts.

// Two threads.
pub data Pair { first: Int, second: Int }

fn first_pair(count: Int, is_wanted: fn(Int, Int) -> Bool) -> Pair? {
  for second in 0..count {
    for first in 0..second {
      if is_wanted(first, second) { return Pair { first, second } }
    }
  }

  none
}

// A clash comes first, since no choice of lifts can mend it. A setup that has earned extra credit
// gets no hint.
pub fn hint_for(setup: Setup, pattern: Cloth) -> Hint? {
  require setup.fits(pattern)

  // A hint never sends someone off to mend threads that are right already.
  claim if result is some(:clash(_) | :loose(_) | :wrong_lift(_, _)) { not setup.passes(pattern) }
  claim if result is none | some(:twins(_)) { setup.passes(pattern) }

  (shafts, columns) = (setup.threading, pattern.columns)
  clash = first_pair(shafts.size, (a, b) => {
    shafts[a] is not none and shafts[a] == shafts[b] and columns[a] != columns[b]
  })

  if clash is some(pair) { return :clash(pair) }
  if shafts.find(none) is some(thread) { return :loose(thread) }
  if setup.differences(pattern).first() is some(wrong) {
    return :wrong_lift(wrong.thread, wrong.row)
  }

  :twins(try first_pair(shafts.size, (a, b) => shafts[a] != shafts[b] and columns[a] == columns[b]))
}

pub fn Hint.threads(self) -> List<Int> {
  match self {
    :clash(pair) | :twins(pair) => [pair.first, pair.second]
    :loose(thread) | :wrong_lift(thread, _) => [thread]
  }
}

pub fn Hint.row(self) -> Int? {
  if self is :wrong_lift(_, row) { row } else { none }
}

pub fn Hint.advice(self, pattern: Cloth) -> Text {
  match self {
    :clash(pair) =>
      "{pair.names()} share a shaft, so they'll always rise together. Do they in the pattern?"
    :loose(thread) => "Compare thread {thread + 1}'s column with the others. It can share a shaft with any that's the same."
    :wrong_lift(thread, row) => {
      (side, move) = if pattern.columns[thread][row] {
        ("on top", "rise")
      } else {
        ("underneath", "stay down")
      }

      "In row {row + 1}, thread {thread + 1} should lie {side}, so its shaft has to {move}."
    }
    :twins(pair) => "{pair.names()} do the same thing in every row. Do they need a shaft each?"
  }
}

fn Pair.names(self) -> Text { "Threads {@first + 1} and {@second + 1}" }
