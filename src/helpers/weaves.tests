// The patterns that tests use, each with its setups. A setup's name begins with its pattern's. A
// lean one earns extra credit, and a miss doesn't match.
import ../../share/cloth { Cloth }
import ../../share/design { Design, Title }
import ../../share/setup { Setup, setup_of }
import ../../share/terms { Terms }
import ../patterns { ShownDesign }
import ../samples

// ## Plain, which needs two shafts

pub fn plain(terms: Terms? = none) -> Design {
  Design { title: "Plain", cloth: Cloth.drawn(["#.#.", ".#.#"]), terms }
}

// It's lean, on a loom of four shafts.
pub fn plain_pass() -> Setup { setup_of("1212", ["#...", ".#.."]) }

// ## Plain weave, the first of the classic weaves, which needs two

pub fn plain_weave() -> Design { copy samples.all[0] }

// The odd shafts rise together, and then the even ones, so it passes if odd and even take turns.
pub fn plain_weave_on(threading: Str) -> Setup {
  setup_of(threading, List.filled_by(6, row => if row % 2 == 0 { "#.#.#." } else { ".#.#.#" }))
}

// ## Twill, which needs three, since its first and last threads are alike

pub fn twill(title: Title = "Twill") -> Design {
  Design { title, cloth: Cloth.drawn(["##.#", ".##.", "#.##"]) }
}

pub fn twill_lean() -> Setup { setup_of("1231", ["##.", ".##", "#.#"]) }
pub fn twill_renumbered() -> Setup { setup_of("2312", [".##", "#.#", "##."]) }
pub fn twill_wasteful() -> Setup { setup_of("1234", ["##.#", ".##.", "#.##"]) }

// It has two wrong crossings, both in thread 4.
pub fn twill_miss() -> Setup { setup_of("1232", ["##.", ".##", "#.#"]) }

pub fn twill_other_miss() -> Setup { setup_of("1111", ["#", "#", "#"]) }

// ## Trial, a test piece that needs four

pub const trial_terms = Terms { shafts: 6, attempts: 3, minutes: 30 }

pub fn trial(terms: Terms? = trial_terms) -> Design {
  Design {
    title: "Trial",
    cloth: Cloth.drawn(["##..##..", ".##..##.", "..##..##", "#..##..#"]),
    terms,
  }
}

pub fn trial_lean() -> Setup { setup_of("12341234", ["##..", ".##.", "..##", "#..#"]) }

// These two match, but only the first is within `trial_terms`.
pub fn trial_on_six() -> Setup {
  setup_of("12345634", ["##..##", ".##..#", "..##..", "#..##."])
}

pub fn trial_on_seven() -> Setup {
  setup_of("12345674", ["##..##.", ".##..##", "..##..#", "#..##.."])
}

pub fn trial_miss() -> Setup { setup_of("12341234", [".#..", ".##.", "..##", "#..#"]) }
pub fn trial_other_miss() -> Setup { setup_of("11111111", ["#", "#", "#", "#"]) }

// ## For any of them

pub const four_shaft_terms = Terms { shafts: 4, attempts: 3, minutes: 30 }

// What the server sends to someone who may see the grid.
pub fn with_its_grid(design: Design) -> ShownDesign {
  Design { title, brief, dye, cloth, terms } = design
  ShownDesign { title, brief, dye, cloth, terms }
}
