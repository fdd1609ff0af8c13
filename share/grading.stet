// What a setup earns: a pass if it weaves the pattern, and extra credit if no setup could do that
// with fewer shafts.
import ./cloth { Cloth }
import ./distinct { count_distinct, distinct, needs_as_many_labels }
import ./setup { Setup, count_wrong }

// The page relies on this order, from worst to best.
pub table Grade | label: Str {
  no_match      | "Doesn't match"
  passed        | "Passed"
  extra_credit  | "Extra credit"
}

pub fn Grade.is_pass(self) -> Bool { self is not :no_match }

pub data Verdict { grade: Grade, wrong_crossings: Int, shafts: Int }

pub fn fewest_shafts(pattern: Cloth) -> Size {
  claim result == count_distinct(pattern.columns)

  distinct(pattern.columns).size
}

// A shaft is used if it carries a thread, so an empty one costs nothing.
pub fn shafts_used(setup: Setup) -> Size {
  claim result == count_distinct(setup.threading.filter(shaft => shaft is not none))

  distinct(setup.threading.filter(shaft => shaft is not none)).size
}

pub fn judge(setup: Setup, pattern: Cloth) -> Verdict {
  claim result.shafts == shafts_used(setup)
  claim (result.grade is not :no_match) == setup.passes(pattern)
  claim (result.grade is :extra_credit)
    == (setup.passes(pattern) and shafts_used(setup) == count_distinct(pattern.columns))
  claim result.wrong_crossings == count_wrong(setup, pattern)

  // Nobody is failed with nothing to mend, or passed with a crossing counted against them.
  claim if setup.fits(pattern) {
    (result.wrong_crossings == 0) == (result.grade is not :no_match)
  }

  shafts = shafts_used(setup)
  grade: Grade = if not setup.passes(pattern) {
    :no_match
  } else if shafts == fewest_shafts(pattern) {
    :extra_credit
  } else {
    :passed
  }

  Verdict { grade, wrong_crossings: setup.differences(pattern).size, shafts }
}

// Gives each distinct column a shaft. This shows that extra credit is always within reach.
pub fn leanest_setup(pattern: Cloth) -> Setup {
  claim result.passes(pattern)
  claim shafts_used(result) == fewest_shafts(pattern)

  lifts = distinct(pattern.columns)
  threading = pattern.columns.map(column => lifts.find(column))
  prove threading.filter(shaft => shaft is not none) == threading
  proof needs_as_many_labels(pattern.columns, threading)
  proof needs_as_many_labels(threading, pattern.columns)
  Setup { threading, lifts }
}

// Nobody can do better than extra credit, since threads on one shaft weave the same column.
pub proof fn none_passes_with_fewer(setup: Setup, pattern: Cloth) {
  require setup.passes(pattern)
  claim shafts_used(setup) >= fewest_shafts(pattern)

  needs_as_many_labels(pattern.columns, setup.threading)
}

// So choosing a pass by its shafts never throws away extra credit.
pub proof fn leaner_keeps_extra_credit(first: Setup, second: Setup, pattern: Cloth) {
  spec was = judge(first, pattern)
  spec now = judge(second, pattern)
  claim if was.grade is :extra_credit and now.grade is not :no_match and now.shafts <= was.shafts {
    now.grade is :extra_credit
  }

  if second.passes(pattern) { none_passes_with_fewer(second, pattern) }
}

// `second` is `first` with each shaft moved to the place that `numbers` gives it, on a loom of any
// size.
spec fn is_renumbered(first: Setup, second: Setup, numbers: [Int]) -> Bool {
  numbers.size == first.lifts.size
    and (every i in 0..numbers.size {
      every j in 0..i { numbers[i] != numbers[j] }
    })
    and (every shaft in 0..numbers.size { second.lifts.get(numbers[shaft]) == first.lifts[shaft] })
    and second.threading.size == first.threading.size
    and every thread, shaft in first.threading {
      if shaft is some(number) {
        second.threading[thread] == numbers[number]
      } else {
        second.threading[thread] is none
      }
    }
}

pub proof fn numbering_never_matters(first: Setup, second: Setup, numbers: [Int], pattern: Cloth) {
  require first.fits(pattern) and second.fits(pattern) and is_renumbered(first, second, numbers)
  claim judge(first, pattern).grade == judge(second, pattern).grade

  prove first.passes(pattern) == second.passes(pattern)

  if first.passes(pattern) {
    needs_as_many_labels(first.threading, second.threading)
    needs_as_many_labels(second.threading, first.threading)
  }
}
