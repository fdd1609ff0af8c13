// Threads the loom as "12-1" does, where - is a loose thread. Each row of the lift plan has a #
// under the shafts that rise.
pub fn setup_of(threading: Str, lift_plan: [Str]) -> Setup {
  Setup {
    threading: threading.bytes.map(mark => mark.to_digit(10).map(shaft => Int(shaft) - 1)),
    lifts: List.filled_by(lift_plan[0].size, shaft => lift_plan.map(row => row[shaft] == '#')),
  }
}

fn plain() -> Cloth { Cloth.drawn(["#.#.", ".#.#"]) }

test "a setup passes however its shafts are numbered, and with shafts to spare" {
  expect setup_of("1212", ["#.", ".#"]).passes(plain())
  expect setup_of("2121", [".#", "#."]).passes(plain())
  expect setup_of("1234", ["#.#.", ".#.#"]).passes(plain())
  expect setup_of("5252", ["#...#", "###.."]).passes(plain())
}

test "one wrong crossing fails a setup, and is the only one marked" {
  setup = setup_of("1232", ["#.#", ".##"])
  expect not setup.passes(plain())
  expect setup.differences(plain()) == [Crossing { thread: 2, row: 1 }]
}

test "the back of the cloth isn't its face" {
  expect setup_of("1212", [".#", "#."]).differences(plain()).size == 8
}

test "a loose thread doesn't match, even where the pattern leaves it underneath" {
  pattern = Cloth.drawn(["#.", "#."])
  expect setup_of("12", ["#.", "#."]).passes(pattern)
  expect setup_of("1-", ["#.", "#."]).differences(pattern)
    == [Crossing { thread: 1, row: 0 }, Crossing { thread: 1, row: 1 }]
}

test "a setup with too many threads or rows, or too few, doesn't pass" {
  expect not setup_of(each("121", "12121"), ["#.", ".#"]).passes(plain())
  expect not setup_of("1212", ["#."]).passes(plain())
  expect not setup_of("1212", ["#.", ".#", "#."]).passes(plain())
}

test "a thread can't be on a shaft that the loom doesn't have" {
  two_shafts: List<Column> = [[true, false], [false, true]]
  expect is_on_a_loom([some(0), some(1), none], two_shafts)
  expect not is_on_a_loom([some(0), some(each(-1, 2))], two_shafts)
  expect not is_on_a_loom([some(0)], List.filled(17, two_shafts[0]))
}
