import ./setup { setup_of }

// Its columns are A B B A C, where C never rises.
fn sample() -> Cloth { Cloth.drawn(["#..#.", ".##..", "####."]) }

test "the fewest shafts is the number of distinct columns, counting a blank one" {
  expect fewest_shafts(sample()) == 3
  expect fewest_shafts(Cloth.drawn([each("....", "####"), "...."])) == 1
  expect fewest_shafts(Cloth.drawn(["##..", "#.#."])) == 4  // It has only two rows.
}

test "extra credit goes to the fewest shafts, however they're numbered" {
  best = Verdict { grade: :extra_credit, wrong_crossings: 0, shafts: 3 }
  expect judge(setup_of("12213", ["#..", ".#.", "##."]), sample()) == best
  expect judge(setup_of("31132", ["..#", "#..", "#.#"]), sample()) == best
}

test "a shaft with no threads isn't counted, even if it rises" {
  expect judge(setup_of("15513", ["##.#.", ".#..#", "##.##"]), sample()).grade is :extra_credit
}

test "a setup with a shaft more than it needs only passes" {
  expect judge(setup_of("12413", ["#...", ".#.#", "##.#"]), sample())
    == Verdict { grade: :passed, wrong_crossings: 0, shafts: 4 }
}

test "the wrong cloth earns nothing, on however few shafts" {
  expect judge(setup_of("12213", ["#..", ".#.", "#.."]), sample())
    == Verdict { grade: :no_match, wrong_crossings: 2, shafts: 3 }
  expect judge(setup_of("12211", ["#.", ".#", "##"]), sample()).grade is :no_match
}

// Tries every threading on that many shafts, without counting columns as the real code does.
fn can_be_woven(pattern: Cloth, shafts: Int) -> Bool {
  for code in 0..shafts.pow(pattern.thread_count()) {
    threading = List.filled_by(pattern.thread_count(), i => some(code / shafts.pow(i) % shafts))
    lifts = List.filled_by(shafts, shaft => pattern.columns[threading.find(some(shaft)) else 0])
    if (Setup { threading, lifts }).passes(pattern) { return true }
  }

  false
}

test "a search of every threading agrees on the fewest shafts" (ticks: u16) {
  columns =
    List.filled_by(5, thread => List.filled_by(3, row => (ticks >> (thread * 3 + row)) & 1 == 1))
  pattern = Cloth { columns }
  fewest = fewest_shafts(pattern)
  expect can_be_woven(pattern, fewest)
  expect fewest == 1 or not can_be_woven(pattern, fewest - 1)
  expect judge(leanest_setup(pattern), pattern).grade is :extra_credit
}

test "a crossing is counted once, whether it's wrong, loose or past the end of the lifts" {
  expect judge(setup_of("12213", [".##", "#.#", "..#"]), sample()).wrong_crossings == 15
  expect judge(setup_of("1221-", ["#..", ".#.", "##."]), sample()).wrong_crossings == 3
  expect judge(setup_of("12213", ["#..", ".#."]), sample()).wrong_crossings == 5
}
