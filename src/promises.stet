// The terms that claims about replies are written in. They come from NOTES.md, and read the saved
// rows directly. None calls access.stet, or a mistake there would change the claims along with it.
import server/backend { User }
import server/private_rows
import ./roles { Role }
import ./state { Attempt, AttemptKey, Feedback, State }

pub spec fn teaches(user: User) -> Bool { user.role >= Role.instructor.rank() }

// The claims' own wording of `is_under_test`, so that a slip in that function can't hide.
pub spec fn awaits_release(db: State, id: Text) -> Bool {
  db.patterns.row(id) is some(row) and row.design.terms is not none and row.stage is not :released
}

// Until it's released, a test piece's grid is for the instructors and for those who have started.
pub spec fn may_know_grid(db: State, user: User, id: Text) -> Bool {
  not awaits_release(db, id) or teaches(user) or db.sittings.row((id, user.id)) is not none
}

// A draft has no count of passes, and until it's released, a test piece's is for the instructors.
pub spec fn may_know_count(db: State, user: User, id: Text) -> Bool {
  db.patterns.row(id) is some(row)
    and row.stage is not :draft
    and (teaches(user) or not awaits_release(db, id))
}

// An attempt is for its apprentice and the instructors.
pub spec fn may_open(user: User, key: AttemptKey) -> Bool { key.1 == user.id or teaches(user) }

pub spec fn saved_attempt(db: State, key: AttemptKey) -> Attempt? {
  stored = try db.attempts.row(key)
  stored.read(private_rows.read_as(stored.owner))
}

pub spec fn saved_feedback(db: State, key: AttemptKey) -> Feedback? {
  stored = try db.feedback.row(key)
  stored.read(private_rows.read_as(stored.owner))
}

// Whether this attempt has a note, and its apprentice has handed in nothing at the pattern since.
pub spec fn has_new_note(db: State, key: AttemptKey) -> Bool {
  saved_feedback(db, key) is some(note)
    and (note.written_after else key.2) == db.attempt_count(key.0, key.1)
}

// Whether the attempt under this key is saved with a pass.
pub spec fn is_saved_pass(db: State, key: AttemptKey) -> Bool {
  saved_attempt(db, key) is some(saved) and saved.verdict.grade is not :no_match
}

pub spec fn is_still_trying(db: State, pattern_id: Text, apprentice_id: Text) -> Bool {
  not has_a_pass(db, pattern_id, apprentice_id) and any number: Int {
    db.attempts.row((pattern_id, apprentice_id, number)) is not none
  }
}

pub spec fn has_extra_credit(db: State, pattern_id: Text, apprentice_id: Text) -> Bool {
  any number: Int {
    saved_attempt(db, (pattern_id, apprentice_id, number))?.verdict.grade == :extra_credit
  }
}

pub spec fn has_a_pass(db: State, pattern_id: Text, apprentice_id: Text) -> Bool {
  any number: Int { is_saved_pass(db, (pattern_id, apprentice_id, number)) }
}

// Whether this is its apprentice's last attempt at its pattern.
pub spec fn is_latest(db: State, key: AttemptKey) -> Bool {
  db.attempts.row(key) is not none and every number: Int {
    number <= key.2 or db.attempts.row((key.0, key.1, number)) is none
  }
}

// Of an apprentice's passes at a pattern, the best has the fewest shafts. The first wins a tie.
pub spec fn is_best_pass(db: State, key: AttemptKey) -> Bool {
  is_saved_pass(db, key) and every other: AttemptKey {
    if other.0 == key.0 and other.1 == key.1 and is_saved_pass(db, other) {
      is_as_good(db, key, other)
    }
  }
}

pub spec fn is_as_good(db: State, key: AttemptKey, other: AttemptKey) -> Bool {
  saved_attempt(db, key) is some(own)
    and saved_attempt(db, other) is some(rival)
    and (own.verdict.shafts < rival.verdict.shafts
      or (own.verdict.shafts == rival.verdict.shafts and key.2 <= other.2))
}
