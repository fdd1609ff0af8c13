// The patterns that instructors set.
import calls { Edit, Seen }
import server/backend { Staff, Tx, User }
import ../share/design { Design, Stage }
import ../share/grading { fewest_shafts }
import ./access
import ./promises { teaches }
import ./samples
import ./state { State }

pub data Pattern { key id: Text, design: Design, stage: Stage }

fn shown(id: Str, saved: state.Pattern) -> Pattern {
  Pattern { id, design: saved.design, stage: saved.stage }
}

export query list(user: User, db: State) -> List<Pattern> {
  claim succeeds
    and result
      == db.patterns.entries()
        .filter(entry => entry.1.stage is not :draft or teaches(user))
        .map(entry => Pattern { id: entry.0, design: entry.1.design, stage: entry.1.stage })

  access.patterns(db, user).map(((id, saved)) => shown(id, saved))
}

export query get(user: User, db: State, id: Text) -> Pattern {
  spec saved = db.patterns.row(id)
  claim succeeds == (saved is some(row) and (row.stage is not :draft or teaches(user)))
  claim if succeeds {
    result.id == id and saved?.design == result.design and saved?.stage == result.stage
  }

  shown(id, access.pattern(db, user, id))
}

export query to_edit(staff: Staff, db: State, id: Text) -> Pattern {
  shown(id, access.pattern_to_change(db, staff, id))
}

export query has_attempts(_: Staff, db: State, id: Text) -> Bool { db.has_attempts(id) }

// What a new pattern starts from. It's none for one that starts blank.
export query design_to_copy(staff: Staff, db: State, id: Text?) -> Design? {
  access.pattern_to_change(db, staff, try id).design
}

fn check_shafts(design: Design) {
  if not design.has_enough_shafts() {
    fail calls.invalid(
      "This grid needs {fewest_shafts(design.cloth)} shafts, so the loom has to have at least that many."
    )
  }
}

// Saves a draft, and returns its id.
export mutation add(_: Staff, edit db: State, edit tx: Tx, design: Design) -> Text {
  check_shafts(design)
  id = tx.new_id()
  db.patterns.insert(id, state.Pattern { design })
  id
}

export mutation update(staff: Staff, edit db: State, id: Text, change: Edit<Design>) -> Design {
  saved = access.pattern_to_change(db, staff, id)
  design = change.over(saved.design)
  if design.cloth != saved.design.cloth and db.has_attempts(id) {
    fail calls.invalid(
      "Someone has handed in an attempt, so the grid can't change. Make a copy instead."
    )
  }

  if design.terms != saved.design.terms and saved.stage is not :draft {
    fail calls.invalid("Only a draft's terms can be set or changed.")
  }

  check_shafts(design)
  db.patterns.put(id, state.Pattern { ..saved, design })
  design
}

export mutation set_stage(staff: Staff, edit db: State, seen: Seen<Pattern>, stage: Stage) {
  id = seen.value.id
  saved = access.pattern_to_change(db, staff, id)
  seen.check_unchanged(shown(id, saved))
  if stage is :draft and db.has_attempts(id) { fail has_to_stay() }
  db.patterns.put(id, state.Pattern { ..saved, stage })
}

export mutation delete(staff: Staff, edit db: State, seen: Seen<Pattern>) {
  id = seen.value.id
  seen.check_unchanged(shown(id, access.pattern_to_change(db, staff, id)))
  if db.has_attempts(id) { fail has_to_stay() }
  db.patterns.remove(id)
}

fn has_to_stay() -> calls.CallError {
  calls.invalid("Someone has handed in an attempt, so this pattern has to stay. You can close it.")
}

// Publishes each sample whose name isn't taken, so asking twice adds nothing.
export mutation load_samples(_: Staff, edit db: State, edit tx: Tx) {
  titles = db.patterns.all().values().map(saved => saved.design.title)
  for design in samples.all {
    if not titles.has(design.title) {
      db.patterns.insert(tx.new_id(), state.Pattern { design, stage: :open })
    }
  }
}
