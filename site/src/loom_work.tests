import ../../share/setup { setup_of }

fn sample() -> Setup { setup_of("121", ["#.", ".#"]) }

test "a thread is on one shaft at a time, and only comes off the one that it's on" {
  expect threaded(sample(), 0, 1, true) == setup_of("221", ["#.", ".#"])
  expect threaded(sample(), 0, 0, false) == setup_of("-21", ["#.", ".#"])
  expect threaded(sample(), 0, 1, false) == sample()
}

test "a new shaft is empty, and removing one leaves its threads loose" {
  expect with_one_more_shaft(sample()) == setup_of("121", ["#..", ".#."])
  expect with_one_shaft_fewer(sample()) == setup_of("1-1", ["#", "."])
}

test "a loom keeps between 1 and 16 shafts" {
  var setup = sample()
  for _ in 0..20 { setup = with_one_more_shaft(setup) }
  expect setup.lifts.size == 16
  for _ in 0..20 { setup = with_one_shaft_fewer(setup) }
  expect setup.lifts.size == 1
}
