// What the server saves, and the rules that every change has to follow. Rows are held in memory,
// and each change is synced to a log on disk before the reply is sent.
import server/members
import server/private_rows { Private }
import server/saved_state
import server/store
import ../share/cloth { Cloth }
import ../share/design { Design, Stage }
import ../share/grading { Grade, Verdict, judge, shafts_used }
import ../share/setup { Setup }
import ../share/terms { Terms }
import ./promises { has_a_pass, is_saved_pass }
import ./roles { Role }

pub type UserName = Text
  where not it.is_blank() and it.char_count() <= 100, "Enter a name of up to 100 characters."

pub data Pattern { design: Design, stage: Stage = :draft }

// An apprentice's one sitting of a test piece.
pub data Sitting { started: Moment }

pub data Attempt { setup: Setup, verdict: Verdict, handed_in: Moment }

// The pattern's id, the apprentice's id, and which of their attempts at it this is, from 1.
pub type AttemptKey = (Text, Text, Int)

// Attempts stay for good, and an instructor's screens read them all, so an apprentice gets only so
// many at an ordinary pattern. This is more than one for each square of the largest lift plan.
const max_attempts = 300

// The highest number that an attempt can have. Past the limit, a place is kept for each better
// grade.
pub table last_number_for(grade: Grade) -> Int {
  :no_match     => max_attempts
  :passed       => max_attempts + 1
  :extra_credit => max_attempts + 2
}

// The rule and `hand_in` share that table, so a slip in it would get past both.
claim every grade: Grade { 300 <= last_number_for(grade) <= 302 }

pub type FeedbackText = Text
  where it.char_count() <= 1_000, "Keep the feedback to 1,000 characters."

// `written_after` is the number of the apprentice's latest attempt when the note was written or
// changed. An older note has none, and counts as written just after its own attempt.
pub data Feedback { text: FeedbackText, author_id: Text, written_after: Int? = none }

// This finds an apprentice's passing attempts at a pattern, by the pattern's id and then theirs.
pub data AttemptIndexes { passes: store.Index<(Text, Text)> }

pub AttemptIndexes is store.Indexes<AttemptKey, Private<Attempt>> {
  fn add_keys(edit self, key: AttemptKey, stored: Private<Attempt>) {
    if stored.read_for_index(@passes).verdict.grade.is_pass() { @passes.add((key.0, key.1)) }
  }
}

pub type State {
  // By user id. Show these to others, and not email addresses.
  pub names: store.Table<Text, UserName> = store.Table(),

  // By user id, the id of whoever last invited them, or raised their role before they accepted.
  // Older invitations have no row.
  pub inviters: store.Table<Text, Text> = store.Table(),
  pub patterns: store.Table<Text, Pattern> = store.Table(),  // by id, so the oldest is first

  // By the pattern's id and the apprentice's.
  pub sittings: store.Table<(Text, Text), Sitting> = store.Table(),

  // Each row of these belongs to its apprentice, and only access.stet can open one.
  pub attempts: store.Table<AttemptKey, Private<Attempt>, store.InMemory, AttemptIndexes> =
    store.Table(),
  pub feedback: store.Table<AttemptKey, Private<Feedback>> = store.Table(),
}

pub State is store.Tables

pub fn State.has_attempts(self, pattern_id: Text) -> Bool { @attempts.count_under(pattern_id) > 0 }

pub fn State.has_sittings(self, pattern_id: Text) -> Bool { @sittings.count_under(pattern_id) > 0 }

// This is asked for each attempt that a classmate has made, so it reads only one pass.
pub fn State.has_passed(self, pattern_id: Text, apprentice_id: Text) -> Bool {
  claim result == has_a_pass(self, pattern_id, apprentice_id)

  passes = @attempts.all_with_key(it => it.passes, (pattern_id, apprentice_id)).limit(1).keys()
  prove if passes.first() is some(key) { is_saved_pass(self, (pattern_id, apprentice_id, key.2)) }
  not passes.is_empty()
}

// How many attempts an apprentice has made at a pattern.
pub spec fn State.attempt_count(self, pattern_id: Text, apprentice_id: Text) -> Int {
  @attempts.count_in(:under((pattern_id, apprentice_id)))
}

// What's always true of the saved rows, and so what a claim about a reply may rest on.
pub spec fn State.is_valid(self) -> Bool {
  every key: AttemptKey {
    if @attempts.row(key) is some(stored) {
      count = @attempt_count(key.0, key.1)
      1 <= key.2 <= count <= Int.max_value()
        and (key.2 == 1 or @attempts.row((key.0, key.1, key.2 - 1)) is not none)
        and @attempts.row((key.0, key.1, count)) is not none
        and stored.owner == key.1
        and @patterns.row(key.0) is some(pattern)
        and pattern.stage is not :draft
        and (pattern.design.terms is none or @sittings.row((key.0, key.1)) is not none)
    }
  }
}

pub proof fn new_state_is_valid() { claim State {}.is_valid() }

// This reads every attempt, so it's only for rows that no rule of this release has seen.
fn State.has_sound_attempts(self) -> Bool {
  claim if result { @is_valid() }

  for key in @attempts.all().keys() {
    stored = @attempts.get(key) else return false
    attempt = stored.read(private_rows.read_as(key.1)) else return false
    pattern = @patterns.get(key.0) else return false
    count = @attempts.count_under((key.0, key.1))
    is_sound = 1 <= key.2 <= count
      and (key.2 == 1 or @attempts.has((key.0, key.1, key.2 - 1)))
      and @attempts.has((key.0, key.1, count))
      and pattern.stage is not :draft
      and is_finished(attempt.setup, pattern.design.cloth)
      and attempt.verdict == judge(attempt.setup, pattern.design.cloth)
      and @keeps_to(pattern.design.terms, key, attempt)
    if not is_sound { return false }
  }

  true
}

// Whether an attempt was made in its apprentice's sitting, and within the terms, if there are any.
// This doesn't use `Terms.deadline`, so that a slip there would break the rule.
fn State.keeps_to(self, terms: Terms?, key: AttemptKey, attempt: Attempt) -> Bool {
  given = terms else return true
  @sittings.get((key.0, key.1)) is some(sitting)
    and 0s <= attempt.handed_in - sitting.started < 1m * given.minutes
    and key.2 <= given.attempts
    and shafts_used(attempt.setup) <= given.shafts
}

fn is_finished(setup: Setup, pattern: Cloth) -> Bool {
  setup.fits(pattern) and not setup.threading.has(none)
}

pub const database = saved_state.Database<State>.new()

// Users sign in with an email address that they've shown is theirs. Their session is in a cookie.
pub const store_options: saved_state.Options = saved_state.Options {
  members: members.Options {
    token_transport: :cookie,
    names: :confirmed_emails,
    top_role: Role.admin.rank(),  // so that an admin who leaves can be removed by another
  },
}

pub State is saved_state.Stored {
  keeps_members = true
  keeps_jobs = true
  staff_role = Role.instructor.rank()  // The lowest rank for an export that takes `Staff`.

  // This runs after every change. If a rule is broken, nothing is saved.
  fn rules(before: State, after: State, edit tx: saved_state.Tx) {
    State { names, inviters, patterns, sittings, attempts, feedback } = after
    by_instructor = tx.role >= Role.instructor.rank()

    only_own_name = names.all_changes(before.names, (member_id, _, _) => member_id == tx.user_id)
    kept_only_own_name = tx.keeps_rule(
      "only an instructor can set someone else's name",
      only_own_name or by_instructor,
    )
    proved require kept_only_own_name

    own_invitations = inviters.all_changes(before.inviters, (_, _, inviter_id) => {
      by_instructor and (inviter_id is none or inviter_id == tx.user_id)
    })

    kept_own_invitations =
      tx.keeps_rule("only an instructor invites, and only in their own name", own_invitations)
    proved require kept_own_invitations

    patterns_by_instructor = patterns.all_changes(before.patterns, (_, _, _) => by_instructor)
    kept_patterns_by_instructor =
      tx.keeps_rule("only an instructor can change the patterns", patterns_by_instructor)
    proved require kept_patterns_by_instructor

    attempted_patterns_stay = patterns.all_changes(before.patterns, (id, was, now) => {
      earlier = was else return true
      is_hidden = earlier.stage is not :draft and now?.stage == :draft
      not after.has_attempts(id) or (now?.design.cloth == earlier.design.cloth and not is_hidden)
    })

    kept_attempted_patterns_stay = tx.keeps_rule(
      "a pattern that has attempts keeps its grid, and stays in view",
      attempted_patterns_stay,
    )
    proved require kept_attempted_patterns_stay

    terms_set_in_draft = patterns.all_changes(before.patterns, (_, was, now) => {
      (some(earlier), some(later)) = (was, now) else return true
      earlier.stage is :draft or later.design.terms == earlier.design.terms
    })

    kept_terms_set_in_draft = tx.keeps_rule("only a draft's terms can change", terms_set_in_draft)
    proved require kept_terms_set_in_draft

    enough_shafts =
      patterns.all_new_values(before.patterns, it => it.design, it => it.has_enough_shafts())
    kept_enough_shafts = tx.keeps_rule("a test piece's loom has enough shafts", enough_shafts)
    proved require kept_enough_shafts

    started_patterns_stay = patterns.all_changes(before.patterns, (id, was, now) => {
      earlier = was else return true
      not after.has_sittings(id)
        or (now is some(later)
          and later.design.cloth == earlier.design.cloth
          and later.design.terms == earlier.design.terms
          and (later.stage is not :draft or earlier.stage is :draft))
    })

    kept_started_patterns_stay = tx.keeps_rule(
      "a test piece that's been started keeps its grid and terms, and stays in view",
      started_patterns_stay,
    )
    proved require kept_started_patterns_stay

    released_for_good = patterns.all_changes(before.patterns, (_, was, now) => {
      later = now else return true
      if was?.stage == :released { return later.stage is :released }
      later.stage is not :released or (was?.stage == :closed and later.design.terms is not none)
    })

    kept_released_for_good =
      tx.keeps_rule("only a closed test piece is released, and that's for good", released_for_good)
    proved require kept_released_for_good

    sittings_stay = sittings.all_old_rows(before.sittings, _ => false)
    kept_sittings_stay = tx.keeps_rule("a sitting is never changed or removed", sittings_stay)
    proved require kept_sittings_stay

    started_fairly = sittings.all_changes(before.sittings, (key, _, sitting) => {
      not by_instructor
        and key.1 == tx.user_id
        and sitting?.started == tx.now
        and patterns.get(key.0) is some(pattern)
        and pattern.stage is :open
        and pattern.design.terms is not none
    })

    kept_started_fairly = tx.keeps_rule(
      "an apprentice starts their own sitting, now, at an open test piece",
      started_fairly,
    )
    proved require kept_started_fairly

    attempts_stay = attempts.all_old_rows(before.attempts, _ => false)
    kept_attempts_stay = tx.keeps_rule("an attempt is never changed or removed", attempts_stay)
    proved require kept_attempts_stay

    only_own_attempts = attempts.all_changes(before.attempts, (key, _, stored) => {
      not by_instructor and key.1 == tx.user_id and stored?.owner == tx.user_id
    })

    kept_only_own_attempts =
      tx.keeps_rule("only an apprentice hands in, and only in their own name", only_own_attempts)
    proved require kept_only_own_attempts

    only_while_open =
      attempts.all_changes(before.attempts, (key, _, _) => { patterns.get(key.0)?.stage == :open })
    kept_only_while_open = tx.keeps_rule("only an open pattern takes attempts", only_while_open)
    proved require kept_only_while_open

    judged_fairly = attempts.all_changes(before.attempts, (key, _, stored) => {
      stored is some(row)
        and row.read(private_rows.read_as(row.owner)) is some(attempt)
        and patterns.get(key.0) is some(pattern)
        and attempt.verdict == judge(attempt.setup, pattern.design.cloth)
    })

    kept_judged_fairly =
      tx.keeps_rule("an attempt gets the verdict that its setup earns", judged_fairly)
    proved require kept_judged_fairly

    only_finished = attempts.all_changes(before.attempts, (key, _, stored) => {
      stored is some(row)
        and row.read(private_rows.read_as(row.owner)) is some(attempt)
        and patterns.get(key.0) is some(pattern)
        and is_finished(attempt.setup, pattern.design.cloth)
    })

    kept_only_finished =
      tx.keeps_rule("an attempt is its pattern's size, and has no loose thread", only_finished)
    proved require kept_only_finished

    numbered_in_turn = attempts.all_changes(before.attempts, (key, _, _) => {
      1 <= key.2 <= attempts.count_under((key.0, key.1))
    })

    kept_numbered_in_turn =
      tx.keeps_rule("an apprentice's attempts are numbered from 1, with no gap", numbered_in_turn)
    proved require kept_numbered_in_turn

    within_limit = attempts.all_changes(before.attempts, (key, _, stored) => {
      stored is some(row)
        and row.read(private_rows.read_as(row.owner)) is some(attempt)
        and key.2 <= last_number_for(attempt.verdict.grade)
    })

    kept_within_limit = tx.keeps_rule("an apprentice's attempts are within the limit", within_limit)
    proved require kept_within_limit

    within_terms = attempts.all_changes(before.attempts, (key, _, stored) => {
      stored is some(row)
        and row.read(private_rows.read_as(row.owner)) is some(attempt)
        and attempt.handed_in == tx.now
        and after.keeps_to(patterns.get(key.0)?.design.terms, key, attempt)
    })

    kept_within_terms = tx.keeps_rule(
      "an attempt is dated now, and at a test piece it's within its sitting and terms",
      within_terms,
    )
    proved require kept_within_terms

    feedback_by_instructor = feedback.all_changes(before.feedback, (key, _, stored) => {
      by_instructor and attempts.has(key) and (stored is none or stored?.owner == key.1)
    })

    kept_feedback_by_instructor = tx.keeps_rule(
      "only an instructor writes feedback, for the attempt's apprentice",
      feedback_by_instructor,
    )
    proved require kept_feedback_by_instructor

    written_as_new = feedback.all_changes(before.feedback, (key, _, stored) => {
      row = stored else return true
      row.read(private_rows.read_as(row.owner))?.written_after
        == attempts.count_under((key.0, key.1))
    })

    kept_written_as_new =
      tx.keeps_rule("a note is new when it's written or changed", written_as_new)
    proved require kept_written_as_new
  }

  // A start runs this with an empty `before`, and refuses unsound rows that another release saved.
  fn invariants(before: State, after: State, edit checks: saved_state.Checks) {
    are_sound = before.attempts.size() > 0 or after.has_sound_attempts()
    checks.guard_rule("the saved attempts are ones that the rules allow", are_sound)
    proved require if before.is_valid() and checks.have_passed() { after.is_valid() }
  }
}
