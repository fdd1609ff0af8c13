// A loom's setup, and the cloth that it weaves.
import json { Json }
import ./cloth { Cloth, Column, max_side }

// With a shaft for each thread, a loom can weave any pattern.
pub const max_shafts = max_side

// `threading` has each thread's shaft, or none while it's still loose. `lifts` has a column for
// each of the loom's shafts, which is true in the rows where that shaft rises.
pub data Setup { threading: List<Int?>, lifts: List<Column> }
  where is_on_a_loom(threading, lifts), "That setup doesn't fit on a loom."

pub Setup is Json

fn is_on_a_loom(threading: [Int?], lifts: [Column]) -> Bool {
  threading.size <= max_side
    and 1 <= lifts.size <= max_shafts
    and lifts.all(lift => lift.size <= max_side)
    and threading.all(shaft => 0 <= (shaft else 0) < lifts.size)
}

pub data Crossing { thread: Int, row: Int }

// Whether it has the pattern's threads and rows, and no others.
pub fn Setup.fits(self, pattern: Cloth) -> Bool {
  claim result
    == (@threading.size == pattern.columns.size and every lift in @lifts {
      every column in pattern.columns { lift.size == column.size }
    })

  @threading.size == pattern.thread_count() and @lifts.all(lift => lift.size == pattern.row_count())
}

pub fn Setup.loose_threads(self) -> Int { @threading.count(shaft => shaft is none) }

// A thread lies on top in just the rows where its shaft rises. A loose thread isn't woven at all.
pub fn Setup.woven(self, thread: Int) -> Column? { @lifts.get(try try @threading.get(thread)) }

// The brief's rule for one crossing, which the claims below are checked against.
pub spec fn matches_at(setup: Setup, pattern: Cloth, thread: Int, row: Int) -> Bool {
  setup.threading.get(thread) is some(some(shaft))
    and setup.lifts.get(shaft)?.get(row) == some(pattern.columns[thread][row])
}

// How many of the pattern's crossings don't match.
pub spec fn count_wrong(setup: Setup, pattern: Cloth) -> Int {
  range_list(0, pattern.thread_count()).sum(thread => {
    range_list(0, pattern.row_count()).count(row => not matches_at(setup, pattern, thread, row))
  })
}

// The crossings to mark, thread by thread. None of a loose thread's crossings match.
pub fn Setup.differences(self, pattern: Cloth) -> List<Crossing> {
  claim every thread in 0..pattern.thread_count() {
    every row in 0..pattern.row_count() {
      result.has(Crossing { thread, row }) == not matches_at(self, pattern, thread, row)
    }
  }

  claim every mark in result {
    0 <= mark.thread < pattern.columns.size and 0 <= mark.row < pattern.columns[0].size
  }

  claim every later in 0..result.size {
    every earlier in 0..later { result[earlier] != result[later] }
  }

  claim result.size == count_wrong(self, pattern)

  var found = List<Crossing>()
  for thread, wanted in pattern.columns {
    woven = @woven(thread)
    for row, is_on_top in wanted {
      invariant every mark in found {
        mark.thread < thread or (mark.thread == thread and mark.row < row)
      }

      if woven?.get(row) != some(is_on_top) { found.push(Crossing { thread, row }) }
    }
  }

  found
}

pub fn Setup.passes(self, pattern: Cloth) -> Bool {
  // Nobody passes with a loom that would weave some other cloth.
  claim if result {
    every thread, column in pattern.columns { @woven(thread) == column }
  }

  claim result
    == (@fits(pattern) and every thread in 0..pattern.thread_count() {
      every row in 0..pattern.row_count() { matches_at(self, pattern, thread, row) }
    })

  @fits(pattern) and @differences(pattern).is_empty()
}
