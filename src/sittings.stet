// Starting a test piece, and how long each sitting has.
import calls { Seen }
import server/backend { Now, Staff, Tx, User }
import ../share/terms { Terms }
import ./access
import ./promises { teaches }
import ./roles { Role }
import ./state { State }

// This has no count of the time left, since a page that followed one would hear whenever a
// classmate saved something.
pub data Sitting { pattern_id: Text, apprentice_id: Text, deadline: Moment, is_time_up: Bool }

// Whether this tells the truth about a sitting that the user may know of.
spec fn Sitting.is_fit_for(self, user: User, db: State, now: Moment) -> Bool {
  (@apprentice_id == user.id or teaches(user))
    and db.sittings.row((@pattern_id, @apprentice_id)) is some(saved)
    and db.patterns.row(@pattern_id) is some(pattern)
    and pattern.design.terms is some(terms)
    and @deadline == saved.started + 1m * terms.minutes
    and @is_time_up == (now >= @deadline)
}

// An apprentice gets their own, and an instructor gets everyone's.
export query at_pattern(user: User, db: State, now: Now, pattern_id: Text) -> List<Sitting> {
  claim succeeds
    == (db.patterns.row(pattern_id) is some(row) and (row.stage is not :draft or teaches(user)))
  claim if succeeds {
    every listed in result {
      listed.pattern_id == pattern_id and listed.is_fit_for(user, db, now)
    }
  }

  claim if succeeds and db.patterns.row(pattern_id)?.design.terms is not none {
    every id: Text {
      if db.sittings.row((pattern_id, id)) is not none and (id == user.id or teaches(user)) {
        any listed in result { listed.apprentice_id == id }
      }
    }
  }

  terms = access.pattern(db, user, pattern_id).design.terms else return []
  access.sittings_at(db, user, pattern_id).map(((key, saved)) => {
    deadline = terms.deadline(saved.started)
    Sitting { pattern_id, apprentice_id: key.1, deadline, is_time_up: now >= deadline }
  })
}

// Every sitting of every test piece, for the class table.
export query all(staff: Staff, db: State, now: Now) -> List<Sitting> {
  claim if succeeds {
    every item in result { item.is_fit_for(User.of_staff(staff), db, now) }
  }

  user = User.of_staff(staff)
  var listed = List<Sitting>()
  for pattern_id in db.patterns.all().keys() {
    listed.append(at_pattern(user, db, now, pattern_id))
  }

  listed
}

// A page counts down from this, since a device's own clock may be wrong.
export query server_time(_: User, now: Now) -> Moment { now }

// `seen` is the terms that the apprentice agreed to. Starting again changes nothing.
export mutation start(
  user: User,
  edit db: State,
  edit tx: Tx,
  pattern_id: Text,
  seen: Seen<Terms>,
) {
  spec key = (pattern_id, (old tx).user_id)
  claim succeeds
    == (tx.role < Role.instructor.rank()
      and (old db).patterns.row(pattern_id) is some(row)
      and row.stage is :open
      and row.design.terms == seen.value)
  claim if succeeds {
    db.sittings.row(key)?.started == ((old db).sittings.row(key)?.started else tx.now)
  }

  access.check_may_sit(tx)
  pattern = access.pattern(db, user, pattern_id)
  terms = pattern.design.terms else fail calls.not_found("This pattern isn't a test piece.")
  if pattern.stage is not :open {
    fail calls.invalid("This test piece is closed, so it can't be started.")
  }

  seen.check_unchanged(terms, "Your instructor has just changed the terms. Read them again.")
  if not db.sittings.has((pattern_id, tx.user_id)) {
    db.sittings.insert((pattern_id, tx.user_id), state.Sitting { started: tx.now })
  }
}
