fn sample() -> Cloth { Cloth.drawn(["##.", "#.."]) }

test "resizing keeps the ticks that still fit" {
  expect resized(sample(), 2, 3) == Cloth.drawn(["##", "#.", ".."])
  expect resized(sample(), 4, 2) == Cloth.drawn(["##..", "#..."])
}

test "each tool does what its tip says" {
  expect Tool.repeat.applied_to(sample()) == Cloth.drawn(["##.##.", "#..#..", "##.##.", "#..#.."])
  expect Tool.mirror.applied_to(sample()) == Cloth.drawn(["##..##", "#....#", "#....#", "##..##"])
  expect Tool.invert.applied_to(sample()) == Cloth.drawn(["..#", ".##"])
  expect Tool.clear.applied_to(sample()) == Cloth.drawn(["...", "..."])
}

test "a side is only doubled if the whole repeat fits" {
  larger = each(Tool.repeat, Tool.mirror).applied_to(blank(9, 8))
  expect (larger.thread_count(), larger.row_count()) == (9, 16)
}

test "a thread that's always on top, or never, is unbound" { expect unbound_threads(sample()) == 2 }
