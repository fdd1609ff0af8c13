// How many of the class have passed each pattern.
import server/backend { User }
import server/http
import ./access
import ./promises {
  has_a_pass, has_extra_credit, is_saved_pass, is_still_trying, may_know_count, teaches,
}
import ./state { State, database }

// Apprentices are sent this, so it names nobody, and only an instructor's has a `breakdown`.
pub data PassCount { pattern_id: Text, passed: Int, class_size: Int, breakdown: Breakdown? }

// This comes with the count, so that all of a card's numbers are from the same moment.
pub data Breakdown { extra_credit: Int, still_trying: Int }

// There's one for each card that has a line. A query that takes `db` can't read the accounts.
export query list(request: http.Request, user: User) -> List<PassCount> {
  class_ids = access.class_ids()
  database.read(request, db => among(db, user, class_ids))
}

pub fn among(db: State, user: User, class_ids: [Text]) -> List<PassCount> {
  claim every count in result {
    may_know_count(db, user, count.pattern_id)
      and count.passed == class_ids.count(id => has_a_pass(db, count.pattern_id, id))
      and count.class_size == class_ids.size
  }

  claim every count in result { (count.breakdown is not none) == teaches(user) }
  claim every count in result {
    if count.breakdown is some(breakdown) {
      at = count.pattern_id
      breakdown.extra_credit == class_ids.count(id => has_extra_credit(db, at, id))
        and breakdown.still_trying == class_ids.count(id => is_still_trying(db, at, id))
    }
  }

  // Nobody reads "0 of 0" or "5 of 4".
  claim every count in result {
    count.class_size > 0 and 0 <= count.passed <= count.class_size
  }

  claim every id: Text {
    if not class_ids.is_empty() and may_know_count(db, user, id) {
      any count in result { count.pattern_id == id }
    }
  }

  if class_ids.is_empty() { return [] }
  db.patterns.all().keys().filter_map(pattern_id => PassCount {
    pattern_id,
    passed: try count_passed(db, user, pattern_id, class_ids),
    class_size: class_ids.size,
    breakdown: break_down(db, user, pattern_id, class_ids),
  })
}

// How many of these people have passed, or none if the user may not know.
fn count_passed(db: State, user: User, pattern_id: Text, ids: [Text]) -> Int? {
  claim (result is not none) == may_know_count(db, user, pattern_id)
  claim result is none or result == ids.count(id => has_a_pass(db, pattern_id, id))

  if not access.may_see_count(db, user, pattern_id) { return none }
  ids.count(id => db.has_passed(pattern_id, id))
}

fn break_down(db: State, user: User, pattern_id: Text, ids: [Text]) -> Breakdown? {
  claim (result is not none) == teaches(user)
  claim if result is some(breakdown) {
    breakdown.extra_credit == ids.count(id => has_extra_credit(db, pattern_id, id))
      and breakdown.still_trying == ids.count(id => is_still_trying(db, pattern_id, id))
  }

  if not access.may_see_breakdown(user) { return none }
  Breakdown {
    extra_credit: ids.count(id => has_earned_extra_credit(db, user, pattern_id, id)),
    still_trying: ids.count(id => has_only_missed(db, pattern_id, id)),
  }
}

fn has_earned_extra_credit(db: State, user: User, pattern_id: Text, apprentice_id: Text) -> Bool {
  claim if teaches(user) { result == has_extra_credit(db, pattern_id, apprentice_id) }

  passes = db.attempts.all_with_key(it => it.passes, (pattern_id, apprentice_id)).keys()
  prove every number: Int {
    if is_saved_pass(db, (pattern_id, apprentice_id, number)) {
      passes.has((pattern_id, apprentice_id, number))
    }
  }

  passes.any(key => access.attempt(db, user, key)?.verdict.grade == :extra_credit)
}

fn has_only_missed(db: State, pattern_id: Text, apprentice_id: Text) -> Bool {
  claim result == is_still_trying(db, pattern_id, apprentice_id)

  tries = db.attempts.all().under((pattern_id, apprentice_id)).limit(1).keys()
  prove if tries.first() is some(key) {
    db.attempts.row((pattern_id, apprentice_id, key.2)) is not none
  }

  not tries.is_empty() and not db.has_passed(pattern_id, apprentice_id)
}
