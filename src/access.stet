// Who may see and do what. Queries and mutations get their rows from these functions, and don't
// test the user themselves.
import calls
import server/backend { Staff, Tx, User }
import server/members { Member }
import server/private_rows { Private }
import ../share/design { is_under_test }
import ./promises {
  awaits_release, has_a_pass, is_saved_pass, may_know_count, may_open, saved_attempt, teaches,
}
import ./roles { Role }
import ./state { Attempt, AttemptKey, Feedback, Pattern, Sitting, State, database }

// An admin can do all that an instructor can.
pub fn is_instructor(user: User) -> Bool { user.role >= Role.instructor.rank() }

// ## People

// Email addresses, by user id. An apprentice gets their own, and an instructor gets everyone's.
pub fn addresses(user: User) -> Map<Text, Text> {
  accounts = database.members()
  if is_instructor(user) {
    return Map.of(accounts.list().items, member => (member.id, member.name))
  }

  var own = Map<Text, Text>()
  if accounts.get(user.id) is some(member) { own[user.id] = member.name }
  own
}

// Whether they have a row in the class table, and so count on the cards.
pub fn is_in_class(member: Member) -> Bool {
  member.role < Role.instructor.rank() and not member.invited and not member.disabled
}

// An apprentice may only be told how many of these there are.
pub fn class_ids() -> List<Text> {
  database.members().list().items.filter(is_in_class).map(member => member.id)
}

// ## Patterns

fn may_see(user: User, saved: Pattern) -> Bool { saved.stage is not :draft or is_instructor(user) }

// The patterns that this user may see, with their ids, oldest first.
pub fn patterns(db: State, user: User) -> List<(Text, Pattern)> {
  claim result
    == db.patterns.entries().filter(entry => entry.1.stage is not :draft or teaches(user))

  db.patterns.all().to_list().filter(((_, saved)) => may_see(user, saved))
}

// A draft gets the same answer as a pattern that doesn't exist.
pub fn pattern(db: State, user: User, id: Str) -> Pattern {
  claim succeeds
    == (db.patterns.row(id) is some(row)
      and (row.stage is not :draft or user.role >= Role.instructor.rank()))
  claim if succeeds { db.patterns.row(id) == result }

  if db.patterns.get(id) is some(saved) and may_see(user, saved) { return saved }
  fail calls.not_found(no_such_pattern)
}

// Ask this before sending a pattern's grid, or anything that depends on it.
pub fn may_see_grid(db: State, user: User, id: Text, saved: Pattern) -> Bool {
  not is_under_test(saved.design.terms, saved.stage)
    or is_instructor(user)
    or db.sittings.has((id, user.id))
}

// Any instructor may change any pattern, since they teach one class.
pub fn pattern_to_change(db: State, _: Staff, id: Str) -> Pattern {
  db.patterns.get(id) else fail calls.not_found(no_such_pattern)
}

const no_such_pattern = "That pattern isn't here. It may have been taken down."

// ## Sittings

pub fn check_may_sit(tx: Tx) {
  if tx.role >= Role.instructor.rank() {
    fail calls.forbidden("Instructors can try the loom, but only apprentices sit a test piece.")
  }
}

// The sittings of a test piece that this user may know of.
pub fn sittings_at(db: State, user: User, pattern_id: Text) -> List<((Text, Text), Sitting)> {
  if is_instructor(user) { return db.sittings.all().under(pattern_id).to_list() }
  own = db.sittings.get((pattern_id, user.id)) else return []
  [((pattern_id, user.id), own)]
}

// ## Attempts

// This goes by the `tx`, as the rules do, so that they can be proved.
pub fn check_may_hand_in(tx: Tx) {
  if tx.role >= Role.instructor.rank() {
    fail calls.forbidden("Instructors can try the loom, but only apprentices hand in attempts.")
  }
}

// An attempt, and the feedback on it, can be opened by its apprentice and by the instructors.
pub fn opened<T>(user: User, stored: Private<T>) -> read T? {
  from stored

  claim (result is not none) == (stored.owner == user.id or user.role >= Role.instructor.rank())

  stored.read(private_rows.read_as(if is_instructor(user) { stored.owner } else { user.id }))
}

pub fn attempt(db: State, user: User, key: AttemptKey) -> Attempt? {
  opened(user, try db.attempts.get(key))
}

pub fn feedback(db: State, user: User, key: AttemptKey) -> Feedback? {
  opened(user, try db.feedback.get(key))
}

// The attempts at a pattern that this user may open. Each apprentice's are together, oldest first.
pub fn attempts_at(db: State, user: User, pattern_id: Text) -> List<(AttemptKey, Attempt)> {
  claim every (key, saved) in result {
    key.0 == pattern_id and may_open(user, key) and saved_attempt(db, key) == saved
  }

  claim if db.is_valid() {
    every key: AttemptKey {
      if key.0 == pattern_id and may_open(user, key) and saved_attempt(db, key) is some(saved) {
        result.has((key, saved))
      }
    }
  }

  claim every later in 0..result.size {
    every earlier in 0..later { result[earlier].0 < result[later].0 }
  }

  keys = if is_instructor(user) {
    db.attempts.all().under(pattern_id).keys()
  } else {
    db.attempts.all().under((pattern_id, user.id)).keys()
  }

  prove every later in 0..keys.size {
    every earlier in 0..later { keys[earlier] < keys[later] }
  }

  keys.filter_map(key => (key, try attempt(db, user, key)))
}

// ## Classmates

pub fn may_see_classmates(db: State, user: User, pattern_id: Text) -> Bool {
  claim result == (not awaits_release(db, pattern_id) and has_a_pass(db, pattern_id, user.id))

  if db.patterns.get(pattern_id) is some(saved) and is_under_test(saved.design.terms, saved.stage) {
    return false
  }

  db.has_passed(pattern_id, user.id)
}

// Anyone's passing attempt, for a user who has passed the same pattern, unless it awaits release.
pub fn shared_pass(db: State, user: User, key: AttemptKey) -> Attempt? {
  claim (result is not none)
    == (is_saved_pass(db, key) and not awaits_release(db, key.0) and has_a_pass(db, key.0, user.id))
  claim result is none or result == saved_attempt(db, key)

  if not may_see_classmates(db, user, key.0) { return none }
  stored = try db.attempts.get(key)
  saved = try stored.read(private_rows.read_as(stored.owner))
  if saved.verdict.grade.is_pass() { saved } else { none }
}

// ## The counts on the cards

// Whether this user may know how many have passed. At a test piece that awaits release, that would
// tell an apprentice of their classmates' sittings.
pub fn may_see_count(db: State, user: User, pattern_id: Text) -> Bool {
  claim result == may_know_count(db, user, pattern_id)

  saved = db.patterns.get(pattern_id) else return false
  saved.stage is not :draft
    and (is_instructor(user) or not is_under_test(saved.design.terms, saved.stage))
}

// Whether they may also know how many have extra credit, and how many are still trying.
pub fn may_see_breakdown(user: User) -> Bool {
  claim result == teaches(user)

  is_instructor(user)
}
