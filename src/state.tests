// These tests break each rule in `State.rules` on purpose. The mutations never do, so nothing else
// would notice if a rule were weakened or removed.
import ../share/cloth { Cloth }
import ../share/setup { setup_of }
import ../share/terms { Shafts, Terms }

fn plain_weave(stage: Stage) -> Pattern {
  Pattern { design: Design { title: "Plain", cloth: Cloth.drawn(["#.#.", ".#.#"]) }, stage }
}

fn test_piece(stage: Stage, shafts: Shafts = 2) -> Pattern {
  var pattern = plain_weave(stage)
  pattern.design.terms = Terms { shafts, attempts: 2, minutes: 5 }
  pattern
}

// A passing attempt, if `lift_plan` is left as it is.
fn claiming_extra_credit(owner: Str, lift_plan: [Str] = ["#.", ".#"]) -> Private<Attempt> {
  verdict = Verdict { grade: :extra_credit, wrong_crossings: 0, shafts: 2 }
  Private(owner, Attempt { setup: setup_of("1212", lift_plan), verdict, handed_in: Moment.epoch() })
}

// Ann has passed "plain", and started "piece". Nobody has tried the others.
fn sample_state() -> State {
  var sample = State {}
  for stage in [Stage.draft, Stage.closed] {
    sample.patterns.insert(stage.name, plain_weave(stage))
  }

  sample.attempts.insert(("plain", "ann", 1), claiming_extra_credit("ann"))
  sample.patterns.insert("plain", plain_weave(:open))
  sample.patterns.insert("piece", test_piece(:open))
  sample.patterns.insert("closed piece", test_piece(:closed))
  sample.patterns.insert("released piece", test_piece(:released))
  sample.sittings.insert(("piece", "ann"), Sitting { started: Moment.epoch() })
  sample
}

// Returns the rule that `user_id` would break by this edit. Only Ida is an instructor.
fn broken_rule(user_id: Str, at: Duration = 0s, make_edit: fn(edit State)) -> Text? {
  role = if user_id == "ida" { Role.instructor } else { Role.apprentice }
  before = sample_state()
  var after = copy before, tx = saved_state.fake_tx(user_id, Moment.epoch() + at, role.rank())
  make_edit(edit after)
  saved_state.run_rules(before, after, edit tx)
  tx.broken_rule.map(rule => "{rule.text()}")
}

test "only an instructor can set someone else's name" {
  expect broken_rule(each("ann", "ida"), db => db.names.put("ann", "Ann")) is none
  expect broken_rule("bo", db => db.names.put("ann", "Ann"))
    == "only an instructor can set someone else's name"
}

test "only an instructor invites, and only in their own name" {
  rule = "only an instructor invites, and only in their own name"
  expect broken_rule("ida", db => db.inviters.put("jo", "ida")) is none
  expect broken_rule("ida", db => db.inviters.put("jo", "tom")) == rule
  expect broken_rule("ann", db => db.inviters.put("jo", "ann")) == rule
}

test "only an instructor can change the patterns" {
  rule = "only an instructor can change the patterns"
  id = each("plain", "new")
  expect broken_rule("ida", db => db.patterns.put(id, plain_weave(:closed))) is none
  expect broken_rule("ann", db => db.patterns.put(id, plain_weave(:closed))) == rule
  expect broken_rule("ann", db => db.patterns.remove("plain")) == rule
}

test "a pattern that has attempts keeps its grid, and stays in view" {
  rule = "a pattern that has attempts keeps its grid, and stays in view"
  var redrawn = plain_weave(:open)
  redrawn.design.cloth = Cloth.drawn(["####", ".#.#"])
  expect broken_rule("ida", db => db.patterns.put("closed", redrawn)) is none
  expect broken_rule("ida", db => db.patterns.remove("closed")) is none
  expect broken_rule("ida", db => db.patterns.put("plain", redrawn)) == rule
  expect broken_rule("ida", db => db.patterns.put("plain", plain_weave(:draft))) == rule
  expect broken_rule("ida", db => db.patterns.remove("plain")) == rule
}

test "only a draft's terms can change" {
  expect broken_rule("ida", db => db.patterns.put("draft", test_piece(:draft))) is none
  expect broken_rule("ida", db => db.patterns.put("closed", test_piece(:closed)))
    == "only a draft's terms can change"
}

test "a test piece's loom has enough shafts" {
  expect broken_rule(
    "ida",
    db => db.patterns.put(each("draft", "new"), test_piece(:draft, shafts: 1)),
  ) == "a test piece's loom has enough shafts"
}

test "a test piece that's been started keeps its grid and terms, and stays in view" {
  rule = "a test piece that's been started keeps its grid and terms, and stays in view"
  var redrawn = test_piece(:closed)
  redrawn.design.cloth = Cloth.drawn(["####", ".#.#"])
  for changed in [redrawn, test_piece(:draft)] {
    expect broken_rule("ida", db => db.patterns.put("closed piece", changed)) is none
    expect broken_rule("ida", db => db.patterns.put("piece", changed)) == rule
  }

  expect broken_rule("ida", db => db.patterns.put("piece", test_piece(:closed))) is none
  expect broken_rule("ida", db => db.patterns.remove("piece")) == rule
  expect broken_rule("ida", db => db.patterns.put("piece", test_piece(:open, shafts: 3)))
    == "only a draft's terms can change"
}

test "only a closed test piece is released, and that's for good" {
  rule = "only a closed test piece is released, and that's for good"
  expect broken_rule("ida", db => db.patterns.put("closed piece", test_piece(:released))) is none
  expect broken_rule("ida", db => db.patterns.put("closed", plain_weave(:released))) == rule
  for id in ["piece", "draft", "new"] {
    expect broken_rule("ida", db => db.patterns.put(id, test_piece(:released))) == rule
  }

  for stage in [Stage.draft, Stage.open, Stage.closed] {
    expect broken_rule("ida", db => db.patterns.put("released piece", test_piece(stage))) == rule
  }
}

test "a sitting is never changed or removed" {
  (rule, user_id) = ("a sitting is never changed or removed", each("ann", "ida"))
  later = Sitting { started: Moment.epoch() + 1m }
  expect broken_rule(user_id, db => db.sittings.remove(("piece", "ann"))) == rule
  expect broken_rule(user_id, db => db.sittings.put(("piece", "ann"), later)) == rule
}

fn broken_by_starting(user_id: Str, key: (Text, Text), after: Duration = 0s) -> Text? {
  broken_rule(user_id, db => db.sittings.insert(key, Sitting { started: Moment.epoch() + after }))
}

test "an apprentice starts their own sitting, now, at an open test piece" {
  rule = "an apprentice starts their own sitting, now, at an open test piece"
  expect broken_by_starting("bo", ("piece", "bo")) is none
  expect broken_by_starting("bo", ("piece", "cy")) == rule
  expect broken_by_starting("ida", ("piece", "ida")) == rule
  expect broken_by_starting("bo", ("piece", "bo"), after: 1s) == rule
  expect broken_by_starting("bo", (each("plain", "closed piece", "released piece", "gone"), "bo"))
    == rule
}

test "an attempt is never changed or removed" {
  (rule, user_id) = ("an attempt is never changed or removed", each("ann", "ida"))
  replacement = claiming_extra_credit("ann", ["##", ".#"])
  expect broken_rule(user_id, db => db.attempts.remove(("plain", "ann", 1))) == rule
  expect broken_rule(user_id, db => db.attempts.put(("plain", "ann", 1), replacement)) == rule
}

fn broken_by_adding(user_id: Str, key: AttemptKey, attempt: Private<Attempt>) -> Text? {
  broken_rule(user_id, db => db.attempts.insert(key, attempt))
}

test "only an apprentice hands in, and only in their own name" {
  rule = "only an apprentice hands in, and only in their own name"
  expect broken_by_adding("bo", ("plain", "bo", 1), claiming_extra_credit("bo")) is none
  expect broken_by_adding("bo", ("plain", "cy", 1), claiming_extra_credit("bo")) == rule
  expect broken_by_adding("bo", ("plain", "bo", 1), claiming_extra_credit("cy")) == rule
  expect broken_by_adding("ida", ("plain", "ida", 1), claiming_extra_credit("ida")) == rule
}

test "only an open pattern takes attempts" {
  expect broken_by_adding(
    "bo",
    (each("draft", "closed", "gone"), "bo", 1),
    claiming_extra_credit("bo"),
  ) == "only an open pattern takes attempts"
}

test "an attempt gets the verdict that its setup earns" {
  expect broken_by_adding("bo", ("plain", "bo", 1), claiming_extra_credit("bo", ["##", ".#"]))
    == "an attempt gets the verdict that its setup earns"
}

fn fairly_judged(owner: Str, setup: Setup, at: Duration = 0s) -> Private<Attempt> {
  verdict = judge(setup, plain_weave(:open).design.cloth)
  Private(owner, Attempt { setup, verdict, handed_in: Moment.epoch() + at })
}

// These have a loose thread, too few threads or too many, and too few rows or too many.
fn unfinished_setups() -> List<Setup> {
  [
    setup_of("121-", ["#.", ".#"]),
    setup_of("121", ["#.", ".#"]),
    setup_of("12121", ["#.", ".#"]),
    setup_of("1212", ["#."]),
    setup_of("1212", ["#.", ".#", "#."]),
  ]
}

test "an attempt is its pattern's size, and has no loose thread" {
  key: AttemptKey = ("plain", "bo", 1)
  expect broken_by_adding("bo", key, fairly_judged("bo", setup_of("1111", ["#", "#"]))) is none
  for setup in unfinished_setups() {
    expect broken_by_adding("bo", key, fairly_judged("bo", setup))
      == "an attempt is its pattern's size, and has no loose thread"
  }
}

test "an apprentice's attempts are numbered from 1, with no gap" {
  rule = "an apprentice's attempts are numbered from 1, with no gap"
  expect broken_by_adding("ann", ("plain", "ann", 2), claiming_extra_credit("ann")) is none
  expect broken_by_adding("ann", ("plain", "ann", each(-1, 0, 3)), claiming_extra_credit("ann"))
    == rule
  expect broken_by_adding("bo", ("plain", "bo", 2), claiming_extra_credit("bo")) == rule
}

test "an apprentice's attempts are within the limit" {
  (setup, last_number) = each(
    (setup_of("1111", ["#", "#"]), 300),
    (setup_of("1232", ["#.#", ".#."]), 301),
    (setup_of("1212", ["#.", ".#"]), 302),
  )

  count = each(last_number, last_number + 1)
  broken = broken_rule("bo", db => {
    for number in 1..=count {
      db.attempts.insert(("plain", "bo", number), fairly_judged("bo", setup))
    }
  })

  expect broken
    == if count > last_number {
      some("an apprentice's attempts are within the limit")
    } else {
      none
    }
}

test "an attempt is dated now, and at a test piece it's within its sitting and terms" {
  rule = "an attempt is dated now, and at a test piece it's within its sitting and terms"
  (lean, wasteful) = (setup_of("1212", ["#.", ".#"]), setup_of("1232", ["#.#", ".#."]))
  keys = List<AttemptKey>.filled_by(3, at => ("piece", "ann", at + 1))
  expect broken_by_adding("bo", ("piece", "bo", 1), fairly_judged("bo", lean)) == rule
  expect broken_by_adding("ann", keys[0], fairly_judged("ann", wasteful)) == rule
  expect broken_rule("ann", db => {
    for key in keys { db.attempts.insert(key, fairly_judged("ann", lean)) }
  }) == rule

  // The time that's saved, the real time, and whether that's allowed.
  for (dated, now, is_allowed) in [
    (0s, 0s, true),
    (5m - 1ms, 5m - 1ms, true),
    (5m, 5m, false),
    (-1ms, -1ms, false),
    (1m, 6m, false),
  ] {
    attempt = fairly_judged("ann", lean, at: dated)
    broken = broken_rule("ann", at: now, db => {
      for key in keys[..2] { db.attempts.insert(key, attempt) }
    })

    expect broken == if is_allowed { none } else { some(rule) }
  }
}

// Whether the server would start if another release had saved this row.
fn starts_with_row(key: AttemptKey, attempt: Private<Attempt>) -> Bool {
  var saved = sample_state()
  saved.attempts.insert(key, attempt)
  saved.has_sound_attempts()
}

test "a start refuses attempts that the rules wouldn't have let in" {
  good = claiming_extra_credit("bo")
  expect starts_with_row((each("plain", "closed"), "bo", 1), good)
  expect starts_with_row(("piece", "ann", 1), claiming_extra_credit("ann"))
  late = fairly_judged("ann", setup_of("1212", ["#.", ".#"]), at: 5m)
  expect not starts_with_row(("piece", "ann", 1), late)
  for id in ["draft", "gone", "piece"] { expect not starts_with_row((id, "bo", 1), good) }
  for number in [0, 2] { expect not starts_with_row(("plain", "bo", number), good) }
  expect not starts_with_row(("plain", "cy", 1), good)
  expect not starts_with_row(("plain", "bo", 1), claiming_extra_credit("bo", ["##", ".#"]))
  for setup in unfinished_setups() {
    expect not starts_with_row(("plain", "bo", 1), fairly_judged("bo", setup))
  }
}

test "only an instructor writes feedback, for the attempt's apprentice" {
  rule = "only an instructor writes feedback, for the attempt's apprentice"
  note = Feedback { text: "Neat.", author_id: "ida", written_after: 1 }
  expect broken_rule("ida", db => db.feedback.put(("plain", "ann", 1), Private("ann", note)))
    is none
  expect broken_rule("ann", db => db.feedback.put(("plain", "ann", 1), Private("ann", note)))
    == rule
  expect broken_rule("ida", db => db.feedback.put(("plain", "ann", 1), Private("bo", note))) == rule
  expect broken_rule("ida", db => db.feedback.put(("plain", "ann", 2), Private("ann", note)))
    == rule
}

test "a note is new when it's written or changed" {
  note = Feedback { text: "Neat.", author_id: "ida", written_after: each(none, some(0), some(2)) }
  expect broken_rule("ida", db => db.feedback.put(("plain", "ann", 1), Private("ann", note)))
    == "a note is new when it's written or changed"
}
