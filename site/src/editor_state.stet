// The states that a pattern's editor can be in, and what each one offers and says.
//
// Publishing fixes a pattern's terms, and the first attempt or sitting, which begins it, fixes its
// grid. A part that was being changed just then is overtaken. Overtaken terms aren't locked, so
// that they can be put back or go in a new draft.
import ../../share/cloth { Cloth }
import ../../share/design { Design }
import ../../src/patterns { Editable }

pub table EditorState   | is_grid_locked: Bool | are_terms_locked: Bool | offer: Offer {
  draft                 | false                | false                  | :save
  published             | false                | true                   | :save
  terms_overtaken       | false                | false                  | :save_without_terms
  grid_needs_new_terms  | false                | false                  | :new_draft
  begun                 | true                 | true                   | :save
  begun_terms_overtaken | true                 | false                  | :save_without_terms
  grid_overtaken        | true                 | false                  | :new_draft_or_old_grid
}

// The buttons that come before Cancel.
pub type Offer = save | save_without_terms | new_draft | new_draft_or_old_grid

// `cloth` is the editor's grid, and `has_new_terms` says that its terms aren't the saved ones.
pub fn EditorState.of(saved: Editable, cloth: Cloth?, has_new_terms: Bool) -> EditorState {
  if saved.is_begun {
    if cloth != saved.design.cloth { return :grid_overtaken }
    return if has_new_terms { :begun_terms_overtaken } else { :begun }
  }

  if saved.stage is :draft { return :draft }
  if not has_new_terms { return :published }
  if cloth is some(grid) and not Design { ..saved.design, cloth: grid }.has_enough_shafts() {
    return :grid_needs_new_terms
  }

  :terms_overtaken
}

// This goes at the top of the form.
pub table EditorState.terms_notice(self) -> Text? {
  :terms_overtaken or :begun_terms_overtaken => "{terms_are_fixed} Your grid and the rest can be saved without the new terms."
  :grid_needs_new_terms                      => "{terms_are_fixed} Your grid needs more shafts than its terms give, but it can be saved with yours as a new draft."
  else                                       => none
}

const terms_are_fixed = "Only a draft's terms can change, and this pattern has been published."

// This goes above the grid.
pub fn EditorState.grid_notice(self, is_test_piece: Bool) -> Text? {
  if not @is_grid_locked { return none }
  if self is :grid_overtaken {
    cause = if is_test_piece { "Someone started a sitting" } else { "Someone handed in an attempt" }
    "{cause} while you were redrawing the grid, so it can't change. Yours is below, and can be saved as a new pattern."
  } else if is_test_piece {
    "Someone has started this test piece, so its grid and terms can't change. For a new version, make a copy."
  } else {
    "Attempts have been judged against this grid, so it can't change. For a new version, make a copy."
  }
}
