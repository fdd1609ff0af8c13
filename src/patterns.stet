// The patterns that instructors set.
import calls { Edit, Seen }
import server/backend { Staff, Tx, User }
import ../share/cloth { Cloth }
import ../share/design { Brief, Design, Dye, Stage, Title }
import ../share/grading { fewest_shafts }
import ../share/terms { Terms }
import ./access
import ./promises { may_know_grid, teaches }
import ./samples
import ./state { State }

pub data Pattern { key id: Text, design: ShownDesign, stage: Stage }

// `cloth` is none for an apprentice who may not see a test piece's grid yet.
pub data ShownDesign { title: Title, brief: Brief, dye: Dye, cloth: Cloth?, terms: Terms? }

// Whether this is the saved pattern, with its grid if and only if the user may know it.
spec fn Pattern.shows(self, user: User, db: State, id: Text, saved: state.Pattern) -> Bool {
  Design { title, brief, dye, cloth, terms } = saved.design
  grid = if may_know_grid(db, user, id) { some(cloth) } else { none }
  @id == id
    and @stage == saved.stage
    and @design == ShownDesign { title, brief, dye, cloth: grid, terms }
}

fn shown(db: State, user: User, id: Text, saved: state.Pattern) -> Pattern {
  Design { title, brief, dye, cloth, terms } = saved.design
  grid = if access.may_see_grid(db, user, id, saved) { some(cloth) } else { none }
  Pattern { id, design: ShownDesign { title, brief, dye, cloth: grid, terms }, stage: saved.stage }
}

export query list(user: User, db: State) -> List<Pattern> {
  spec wanted = db.patterns.entries().filter(entry => entry.1.stage is not :draft or teaches(user))
  claim succeeds
    and result.size == wanted.size
    and every at, listed in result { listed.shows(user, db, wanted[at].0, wanted[at].1) }

  access.patterns(db, user).map(((id, saved)) => shown(db, user, id, saved))
}

export query get(user: User, db: State, id: Text) -> Pattern {
  spec saved = db.patterns.row(id)
  claim succeeds == (saved is some(row) and (row.stage is not :draft or teaches(user)))
  claim if succeeds { saved is some(row) and result.shows(user, db, id, row) }

  shown(db, user, id, access.pattern(db, user, id))
}

// `is_begun` says that someone has handed in an attempt or started a sitting.
pub data Editable { design: Design, stage: Stage, is_begun: Bool }

export query to_edit(staff: Staff, db: State, id: Text) -> Editable {
  saved = access.pattern_to_change(db, staff, id)
  Editable { design: saved.design, stage: saved.stage, is_begun: how_begun(db, id) is not none }
}

// Why a pattern has to keep its grid and stay in view, or none if it doesn't.
fn how_begun(db: State, id: Text) -> Text? {
  if db.has_sittings(id) { return "Someone has started this test piece" }
  if db.has_attempts(id) { return "Someone has handed in an attempt" }
  none
}

// What a new pattern starts from. It's none for one that starts blank.
export query design_to_copy(staff: Staff, db: State, id: Text?) -> Design? {
  access.pattern_to_change(db, staff, try id).design
}

fn check_shafts(design: Design) {
  if not design.has_enough_shafts() {
    fail calls.invalid(
      "This grid needs {fewest_shafts(design.cloth)} shafts, so the loom has to have at least that many."
    )
  }
}

// Saves a draft, and returns its id.
export mutation add(_: Staff, edit db: State, edit tx: Tx, design: Design) -> Text {
  check_shafts(design)
  id = tx.new_id()
  db.patterns.insert(id, state.Pattern { design })
  id
}

export mutation update(staff: Staff, edit db: State, id: Text, change: Edit<Design>) -> Design {
  saved = access.pattern_to_change(db, staff, id)
  design = change.over(saved.design)
  if design.cloth != saved.design.cloth and how_begun(db, id) is some(reason) {
    fail calls.invalid("{reason}, so the grid can't change. Make a copy instead.")
  }

  if design.terms != saved.design.terms and how_begun(db, id) is some(reason) {
    fail calls.invalid("{reason}, so the terms can't change. Make a copy instead.")
  }

  if design.terms != saved.design.terms and saved.stage is not :draft {
    fail calls.invalid("Only a draft's terms can be set or changed.")
  }

  check_shafts(design)
  db.patterns.put(id, state.Pattern { ..saved, design })
  design
}

export mutation set_stage(staff: Staff, edit db: State, seen: Seen<Pattern>, stage: Stage) {
  id = seen.value.id
  saved = access.pattern_to_change(db, staff, id)
  seen.check_unchanged(shown(db, User.of_staff(staff), id, saved))
  if stage == saved.stage { return }
  if saved.stage is :released {
    fail calls.invalid("This test piece has been released, so it can't be reopened or hidden.")
  }

  if stage is :released and (saved.stage is not :closed or saved.design.terms is none) {
    fail calls.invalid("Only a test piece that's closed can be released.")
  }

  if stage is :draft and how_begun(db, id) is some(reason) { fail has_to_stay(reason) }
  db.patterns.put(id, state.Pattern { ..saved, stage })
}

export mutation delete(staff: Staff, edit db: State, seen: Seen<Pattern>) {
  id = seen.value.id
  saved = access.pattern_to_change(db, staff, id)
  seen.check_unchanged(shown(db, User.of_staff(staff), id, saved))
  if how_begun(db, id) is some(reason) { fail has_to_stay(reason) }
  db.patterns.remove(id)
}

fn has_to_stay(reason: Str) -> calls.CallError {
  calls.invalid("{reason}, so this pattern has to stay. You can close it.")
}

// Publishes each sample whose name isn't taken, so asking twice adds nothing.
export mutation load_samples(_: Staff, edit db: State, edit tx: Tx) {
  titles = db.patterns.all().values().map(saved => saved.design.title)
  for design in samples.all {
    if not titles.has(design.title) {
      db.patterns.insert(tx.new_id(), state.Pattern { design, stage: :open })
    }
  }
}
