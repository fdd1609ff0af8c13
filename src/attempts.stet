// Handing in a setup, and looking back at attempts.
import calls { Seen }
import server/backend { Tx, User }
import server/private_rows { Private }
import ../share/cloth { Cloth }
import ../share/design { Design }
import ../share/grading { Verdict, judge }
import ../share/setup { Setup }
import ./access
import ./account
import ./state { Attempt, AttemptKey, State }

// An attempt as it's listed, without its setup.
pub data Summary {
  pattern_id: Text,
  apprentice_id: Text,
  number: Int,
  pattern: Text,
  apprentice: Text,
  verdict: Verdict,
  handed_in: Moment,
  feedback: Note?,
}

pub data Note { author: Text, text: state.FeedbackText }

pub data Detail {
  summary: Summary,
  setup: Setup,
  design: Design,
  attempt_count: Int,  // by this apprentice, at this pattern
  follows_a_pass: Bool,
}

fn summary(db: State, user: User, design: Design, key: AttemptKey, saved: Attempt) -> Summary {
  (pattern_id, apprentice_id, number) = key
  Summary {
    pattern_id,
    apprentice_id,
    number,
    pattern: design.title,
    apprentice: account.name_of(db, apprentice_id),
    verdict: saved.verdict,
    handed_in: saved.handed_in,
    feedback: access.feedback(db, user, key)
      .map(note => Note { author: account.name_of(db, note.author_id), text: note.text }),
  }
}

// An apprentice gets their own, and an instructor gets everyone's.
export query at_pattern(user: User, db: State, pattern_id: Text) -> List<Summary> {
  design = access.pattern(db, user, pattern_id).design
  access.attempts_at(db, user, pattern_id)
    .map(((key, saved)) => summary(db, user, design, key, saved))
}

export query all(user: User, db: State) -> List<Summary> {
  var listed = List<Summary>()
  for (pattern_id, _) in access.patterns(db, user) {
    listed.append(at_pattern(user, db, pattern_id))
  }

  listed
}

export query get(
  user: User,
  db: State,
  pattern_id: Text,
  apprentice_id: Text,
  number: Int,
) -> Detail {
  key = (pattern_id, apprentice_id, number)
  saved = access.attempt(db, user, key)
    else fail calls.not_found("That attempt isn't one that you can open.")
  design = access.pattern(db, user, pattern_id).design
  passes = db.attempts.all_with_key(it => it.passes, (pattern_id, apprentice_id)).keys()
  Detail {
    summary: summary(db, user, design, key, saved),
    setup: saved.setup,
    design,
    attempt_count: db.attempts.count_under((pattern_id, apprentice_id)),
    follows_a_pass: passes.any(pass => pass.2 < number),
  }
}

export query last_setup(user: User, db: State, pattern_id: Text) -> Setup? {
  count = db.attempts.count_under((pattern_id, user.id))
  access.attempt(db, user, (pattern_id, user.id, count))?.setup
}

// `seen` is the grid that the apprentice worked from, so a late edit can't cost them an attempt.
export mutation hand_in(
  user: User,
  edit db: State,
  edit tx: Tx,
  pattern_id: Text,
  seen: Seen<Cloth>,
  setup: Setup,
) -> Verdict {
  access.check_may_hand_in(tx)
  pattern = access.pattern(db, user, pattern_id)
  if pattern.stage is not :open {
    fail calls.invalid("This pattern is closed, so it takes no more attempts.")
  }

  cloth = pattern.design.cloth
  seen.check_unchanged(
    cloth,
    "Your instructor has just changed this pattern. Check your setup against it.",
  )
  if not setup.fits(cloth) {
    fail calls.invalid("That setup isn't the same size as the pattern.")
  }

  if setup.loose_threads() > 0 { fail calls.invalid("Put every thread on a shaft first.") }

  earlier = db.attempts.count_under((pattern_id, tx.user_id))
  if last_setup(user, db, pattern_id) == setup {
    fail calls.invalid("You've already handed in this setup, as attempt {earlier}.")
  }

  verdict = judge(setup, cloth)
  attempt = Attempt { setup, verdict, handed_in: tx.now }
  db.attempts.insert((pattern_id, tx.user_id, earlier + 1), Private(tx.user_id, attempt))
  verdict
}
