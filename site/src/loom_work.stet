// What an apprentice can do to a setup.
import ../../share/cloth { Cloth }
import ../../share/setup { Setup, max_shafts }

// A table loom has four shafts. The number says nothing about how many the pattern needs.
const usual_shafts = 4

pub fn bare_loom(pattern: Cloth, most_shafts: Int = max_shafts) -> Setup {
  Setup {
    threading: List.filled(pattern.thread_count(), none),
    lifts: List.filled(min(usual_shafts, most_shafts), List.filled(pattern.row_count(), false)),
  }
}

// Putting a thread on a shaft takes it off any other.
pub fn threaded(take setup: Setup, thread: Int, shaft: Int, is_on: Bool) -> Setup {
  var threading = setup.threading
  if is_on {
    threading[thread] = shaft
  } else if threading[thread] == shaft {
    threading[thread] = none
  }

  Setup { ..setup, threading }
}

pub fn lifted(take setup: Setup, shaft: Int, row: Int, rises: Bool) -> Setup {
  var lifts = setup.lifts
  lifts[shaft][row] = rises
  Setup { ..setup, lifts }
}

pub fn with_one_more_shaft(setup: Setup) -> Setup {
  if setup.lifts.size == max_shafts { return setup }
  Setup { ..setup, lifts: setup.lifts + [List.filled(setup.lifts[0].size, false)] }
}

// The last shaft goes, and its threads are left loose.
pub fn with_one_shaft_fewer(setup: Setup) -> Setup {
  last = setup.lifts.size - 1
  if last == 0 { return setup }
  Setup {
    threading: setup.threading.map(shaft => if shaft == last { none } else { shaft }),
    lifts: setup.lifts[..last].list(),
  }
}
