import ../../share/grading { judge }
import ../../share/setup { setup_of }
import ./loom_work { bare_loom, lifted, threaded, with_one_more_shaft }

fn advice_for(threading: Str, lift_plan: [Str]) -> Text? {
  pattern = Cloth.drawn(["#.#", ".#."])
  hint_for(setup_of(threading, lift_plan), pattern).map(hint => hint.advice(pattern))
}

test "each kind of trouble gets its own advice" {
  expect advice_for("-11", ["#.", ".#"])
    == "Threads 2 and 3 share a shaft, so they'll always rise together. Do they in the pattern?"
  expect advice_for("1--", ["#.", ".#"])?.starts_with("Compare thread 2's column") == true
  expect advice_for("121", ["#.", ".."])
    == "In row 2, thread 2 should lie on top, so its shaft has to rise."
  expect advice_for("121", ["##", ".#"])
    == "In row 1, thread 2 should lie underneath, so its shaft has to stay down."
  expect advice_for("123", ["#.#", ".#."])
    == "Threads 1 and 3 do the same thing in every row. Do they need a shaft each?"
  expect advice_for("212", [".#", "#."]) is none
}

// Does the plainest thing that the hint suggests.
fn following(hint: Hint, setup: Setup, pattern: Cloth) -> Setup {
  match hint {
    :clash(Pair { second: thread, .. }) | :loose(thread) => {
      empty = List
        .filled_by(setup.lifts.size, shaft => shaft)
        .first_where(shaft => not setup.threading.has(some(shaft)))
      if empty is some(shaft) {
        threaded(setup, thread, shaft, true)
      } else {
        with_one_more_shaft(setup)
      }
    }
    :wrong_lift(thread, row) =>
      lifted(setup, setup.threading[thread] else never, row, pattern.columns[thread][row])
    :twins(pair) => threaded(setup, pair.second, setup.threading[pair.first] else never, true)
  }
}

test "following the hints always ends in extra credit" (ticks: u32, start: u16) {
  pattern = Cloth {
    columns: List.filled_by(
      8,
      thread => List.filled_by(3, row => (ticks >> (thread * 3 + row)) & 1 == 1),
    ),
  }

  var setup = Setup {
    ..bare_loom(pattern),
    threading: List.filled_by(8, thread => some(Int(start >> (thread * 2)) & 3)),
  }

  for _ in 0..100 {
    setup = following(hint_for(setup, pattern) else break, setup, pattern)
  }

  expect hint_for(setup, pattern) is none and judge(setup, pattern).grade is :extra_credit
}
