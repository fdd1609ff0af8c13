// Handing in a setup, and looking back at attempts.
import calls { Seen }
import server/backend { Tx, User }
import server/private_rows { Private }
import ../share/cloth { Cloth }
import ../share/design { Design, Stage }
import ../share/grading { Grade, Verdict, judge, shafts_used }
import ../share/setup { Setup }
import ../share/terms { Terms }
import ./access
import ./account
import ./promises {
  has_new_note, is_latest, is_saved_pass, may_know_grid, may_open, saved_attempt, saved_feedback,
  teaches,
}
import ./roles { Role }
import ./state { Attempt, AttemptKey, Pattern, State, last_number_for }

// An attempt as it's listed, without its setup.
pub data Summary {
  pattern_id: Text,
  apprentice_id: Text,
  number: Int,
  pattern: Text,
  apprentice: Text,
  verdict: Verdict,
  handed_in: Moment,
  feedback: Note?,
}

pub data Note { author: Text, text: state.FeedbackText, is_new: Bool }

pub data Detail {
  summary: Summary,
  setup: Setup,
  design: Design,
  stage: Stage,
  attempt_count: Int,  // by this apprentice, at this pattern
  follows_a_pass: Bool,
  sitting_started: Moment?,  // none at an ordinary pattern
}

pub spec fn Summary.key(self) -> AttemptKey { (@pattern_id, @apprentice_id, @number) }

// Whether this tells the truth about an attempt that the user may open.
pub spec fn Summary.is_fit_for(self, user: User, db: State) -> Bool {
  may_open(user, @key())
    and saved_attempt(db, @key()) is some(saved)
    and @verdict == saved.verdict
    and @handed_in == saved.handed_in
    and @apprentice == (db.names.row(@apprentice_id) else "")
    and (@feedback is none or @feedback?.text == saved_feedback(db, @key())?.text)
    and (@feedback is none or @feedback?.is_new == has_new_note(db, @key()))
}

// None is listed twice, and an apprentice's attempts at a pattern are together, oldest first.
pub spec fn is_in_order(listed: [Summary]) -> Bool {
  every later in 0..listed.size {
    every earlier in 0..later { listed[earlier].key() < listed[later].key() }
  }
}

fn summary(db: State, user: User, design: Design, key: AttemptKey, saved: Attempt) -> Summary {
  (pattern_id, apprentice_id, number) = key
  Summary {
    pattern_id,
    apprentice_id,
    number,
    pattern: design.title,
    apprentice: account.name_of(db, apprentice_id),
    verdict: saved.verdict,
    handed_in: saved.handed_in,
    feedback: access.feedback(db, user, key).map(note => Note {
      author: account.name_of(db, note.author_id),
      text: note.text,
      is_new: (note.written_after else number)
        == db.attempts.count_under((pattern_id, apprentice_id)),
    }),
  }
}

// An apprentice gets their own, and an instructor gets everyone's.
export query at_pattern(user: User, db: State, pattern_id: Text) -> List<Summary> {
  claim succeeds
    == (db.patterns.row(pattern_id) is some(row) and (row.stage is not :draft or teaches(user)))
  claim if succeeds {
    every listed in result {
      listed.pattern_id == pattern_id and listed.is_fit_for(user, db)
    }
  }

  claim if succeeds and db.is_valid() {
    every key: AttemptKey {
      if key.0 == pattern_id and may_open(user, key) and saved_attempt(db, key) is not none {
        any listed in result { listed.key() == key }
      }
    }
  }

  claim if succeeds { is_in_order(result) }

  design = access.pattern(db, user, pattern_id).design
  access.attempts_at(db, user, pattern_id)
    .map(((key, saved)) => summary(db, user, design, key, saved))
}

export query all(user: User, db: State) -> List<Summary> {
  claim succeeds
  claim if succeeds {
    every item in result { item.is_fit_for(user, db) }
  }

  claim if succeeds and db.is_valid() {
    every key: AttemptKey {
      if may_open(user, key) and saved_attempt(db, key) is not none {
        any item in result { item.key() == key }
      }
    }
  }

  claim if succeeds { is_in_order(result) }

  var listed = List<Summary>()
  patterns = access.patterns(db, user)
  for done, (pattern_id, _) in patterns {
    invariant is_in_order(listed)
    invariant every item in listed { done > 0 and item.pattern_id <= patterns[done - 1].0 }
    invariant if db.is_valid() {
      every key: AttemptKey {
        if may_open(user, key)
            and saved_attempt(db, key) is not none
            and patterns[..done].any(it => it.0 == key.0) {
          any item in listed { item.key() == key }
        }
      }
    }

    listed.append(at_pattern(user, db, pattern_id))
  }

  listed
}

export query get(
  user: User,
  db: State,
  pattern_id: Text,
  apprentice_id: Text,
  number: Int,
) -> Detail {
  spec asked = (pattern_id, apprentice_id, number)
  claim if db.is_valid() {
    succeeds == (may_open(user, asked) and saved_attempt(db, asked) is not none)
  }

  claim if succeeds and db.is_valid() {
    result.summary.key() == asked
      and result.summary.is_fit_for(user, db)
      and saved_attempt(db, asked)?.setup == result.setup
      and db.patterns.row(pattern_id) == Pattern { design: result.design, stage: result.stage }
      and may_know_grid(db, user, pattern_id)
      and result.attempt_count == db.attempt_count(pattern_id, apprentice_id)
  }

  claim if succeeds {
    result.follows_a_pass
      == (result.design.terms is none and any earlier: Int {
        earlier < number and is_saved_pass(db, (pattern_id, apprentice_id, earlier))
      })
  }

  claim if succeeds {
    result.sitting_started == db.sittings.row((pattern_id, apprentice_id))?.started
  }

  key = (pattern_id, apprentice_id, number)
  saved = access.attempt(db, user, key)
    else fail calls.not_found("That attempt isn't one that you can open.")
  Pattern { design, stage } = access.pattern(db, user, pattern_id)
  passes = db.attempts.all_with_key(it => it.passes, (pattern_id, apprentice_id)).keys()
  prove every pass in passes { is_saved_pass(db, (pattern_id, apprentice_id, pass.2)) }
  Detail {
    summary: summary(db, user, design, key, saved),
    setup: saved.setup,
    design,
    stage,
    attempt_count: db.attempts.count_under((pattern_id, apprentice_id)),
    follows_a_pass: design.terms is none and passes.any(pass => pass.2 < number),
    sitting_started: db.sittings.get((pattern_id, apprentice_id))?.started,
  }
}

export query last_setup(user: User, db: State, pattern_id: Text) -> Setup? {
  // It's only ever the user's own, and it's that of their attempt with the highest number.
  claim if succeeds and result is some(setup) {
    any number: Int {
      saved_attempt(db, (pattern_id, user.id, number))?.setup == setup
    }
  }

  claim if db.is_valid() {
    every key: AttemptKey {
      if key.0 == pattern_id and key.1 == user.id and is_latest(db, key) {
        succeeds and result == saved_attempt(db, key)?.setup
      }
    }
  }

  count = db.attempts.count_under((pattern_id, user.id))
  access.attempt(db, user, (pattern_id, user.id, count))?.setup
}

// A finished setup for an open pattern's grid, which isn't the one that was handed in last.
spec fn is_welcome(
  db: State,
  pattern_id: Text,
  apprentice_id: Text,
  grid: Cloth,
  setup: Setup,
) -> Bool {
  db.patterns.row(pattern_id) is some(pattern)
    and pattern.stage is :open
    and pattern.design.cloth == grid
    and setup.fits(grid)
    and not setup.threading.has(none)
    and every key: AttemptKey {
      if key.0 == pattern_id and key.1 == apprentice_id and is_latest(db, key) {
        saved_attempt(db, key)?.setup != setup
      }
    }
}

// Whether there's a place for one more attempt with this setup.
spec fn has_room(
  db: State,
  pattern_id: Text,
  apprentice_id: Text,
  setup: Setup,
  now: Moment,
) -> Bool {
  count = db.attempt_count(pattern_id, apprentice_id)
  design = db.patterns.row(pattern_id)?.design else return false
  terms = design.terms else return count < last_number_for(judge(setup, design.cloth).grade)
  db.sittings.row((pattern_id, apprentice_id)) is some(sitting)
    and 0s <= now - sitting.started < 1m * terms.minutes
    and count < terms.attempts
    and shafts_used(setup) <= terms.shafts
}

// The limit keeps nobody from a pass or from extra credit, unless they've earned as much already.
pub proof fn the_limit_costs_no_grade(db: State, latest: AttemptKey, grade: Grade) {
  require db.is_valid() and is_latest(db, latest)

  // `State.rules` keeps this true.
  require saved_attempt(db, latest) is some(saved)
    and latest.2 <= last_number_for(saved.verdict.grade)

  spec is_full = db.attempt_count(latest.0, latest.1) >= last_number_for(grade)
  claim if is_full { db.attempt_count(latest.0, latest.1) >= 300 }
  claim if is_full and grade is :passed { is_saved_pass(db, latest) }
  claim if is_full and grade is :extra_credit {
    saved_attempt(db, latest)?.verdict.grade == :extra_credit
  }
}

// What's still accepted from someone who has made this many attempts, and has no room for a miss.
fn room_left(count: Int) -> Text {
  at_limit = "You're at the limit on attempts at this pattern"
  if count < last_number_for(:passed) {
    "{at_limit}, so only a setup that passes can still be handed in."
  } else if count < last_number_for(:extra_credit) {
    "{at_limit}, so only a setup with the fewest shafts can still be handed in. It has to pass, too."
  } else {
    "You have no attempts left at this pattern."
  }
}

// `count` is how many attempts the apprentice has made.
fn check_terms(terms: Terms, sitting: state.Sitting?, count: Int, setup: Setup, now: Moment) {
  started =
    sitting?.started else fail calls.invalid("Start this test piece before you hand anything in.")
  if now >= terms.deadline(started) {
    fail calls.invalid("Your time is up, so your sitting has ended.")
  }

  if count >= terms.attempts {
    fail calls.invalid("You have no attempts left, so your sitting has ended.")
  }

  if now < started {
    fail calls.invalid("The server's clock has gone back to before you started. Try again later.")
  }

  if shafts_used(setup) > terms.shafts {
    fail calls.invalid(
      "That setup uses {shafts_used(setup)} shafts, and this test piece's loom has {terms.shafts}."
    )
  }
}

// `seen` is the grid that the apprentice worked from, so a late edit can't cost them an attempt.
export mutation hand_in(
  user: User,
  edit db: State,
  edit tx: Tx,
  pattern_id: Text,
  seen: Seen<Cloth>,
  setup: Setup,
) -> Verdict {
  spec count = (old db).attempt_count(pattern_id, (old tx).user_id)
  claim if (old db).is_valid() and user.id == tx.user_id {
    succeeds
      == (tx.role < Role.instructor.rank()
        and is_welcome(old db, pattern_id, user.id, seen.value, setup)
        and has_room(old db, pattern_id, user.id, setup, tx.now))
  }

  // What's saved is what was sent, with the verdict that the apprentice is told.
  claim if succeeds {
    count < Int.max_value()
      and saved_attempt(db, (pattern_id, tx.user_id, count + 1))
        == Attempt { setup, verdict: result, handed_in: tx.now }
  }

  access.check_may_hand_in(tx)
  pattern = access.pattern(db, user, pattern_id)
  if pattern.stage is not :open {
    fail calls.invalid("This pattern is closed, so it takes no more attempts.")
  }

  // This comes first, since the refusals below would tell someone who hasn't started about the
  // grid.
  earlier = db.attempts.count_under((pattern_id, tx.user_id))
  if pattern.design.terms is some(terms) {
    check_terms(terms, db.sittings.get((pattern_id, tx.user_id)), earlier, setup, tx.now)
  }

  cloth = pattern.design.cloth
  seen.check_unchanged(
    cloth,
    "Your instructor has just changed this pattern. Check your setup against it.",
  )
  if not setup.fits(cloth) {
    fail calls.invalid("That setup isn't the same size as the pattern.")
  }

  if setup.loose_threads() > 0 { fail calls.invalid("Put every thread on a shaft first.") }

  verdict = judge(setup, cloth)
  if earlier >= last_number_for(verdict.grade) { fail calls.invalid(room_left(earlier)) }
  if last_setup(user, db, pattern_id) == setup {
    fail calls.invalid("You've already handed in this setup, as attempt {earlier}.")
  }

  attempt = Attempt { setup, verdict, handed_in: tx.now }

  // A claim says nothing of a panic, and `insert` would panic if this number were taken.
  prove if db.is_valid() {
    db.attempts.row((pattern_id, tx.user_id, earlier + 1)) is none
  }

  db.attempts.insert((pattern_id, tx.user_id, earlier + 1), Private(tx.user_id, attempt))
  verdict
}
