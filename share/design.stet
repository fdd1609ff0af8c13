// The parts of a pattern that an instructor chooses. A form shows the message after each `where`.
import ./cloth { Cloth }
import ./grading { fewest_shafts }
import ./terms { Terms }

pub type Title = Text
  where not it.is_blank() and it.char_count() <= 60, "Enter a name of up to 60 characters."

pub type Brief = Text where it.char_count() <= 600, "Keep the note to 600 characters."

// The color of the lengthwise threads. The crosswise yarn is always undyed.
pub table Dye | label: Str {
  indigo      | "Indigo"
  woad        | "Woad"
  moss        | "Moss"
  walnut      | "Walnut"
  madder      | "Madder"
  logwood     | "Logwood"
}

// A pattern with terms is a test piece.
pub data Design {
  title: Title,
  brief: Brief = "",
  dye: Dye = :indigo,
  cloth: Cloth,
  terms: Terms? = none,
}

pub fn Design.has_enough_shafts(self) -> Bool {
  terms = @terms else return true
  terms.shafts >= fewest_shafts(@cloth)
}

// Only instructors see a draft. A closed pattern can still be seen, but takes no more attempts.
// A released test piece is closed for good.
pub type Stage = draft | open | closed | released

// Whether this is a test piece that hasn't been released. That's so before, during and after a
// sitting.
pub fn is_under_test(terms: Terms?, stage: Stage) -> Bool {
  terms is not none and stage is not :released
}
