// These tests break each rule in `State.rules` on purpose. The mutations never do, so nothing else
// would notice if a rule were weakened or removed.
import ../share/cloth { Cloth }

fn plain_weave(stage: Stage) -> Pattern {
  Pattern { design: Design { title: "Plain", cloth: Cloth.drawn(["#.#.", ".#.#"]) }, stage }
}

fn sample_state() -> State {
  var sample = State {}
  sample.patterns.insert("plain", plain_weave(:open))
  sample
}

// Returns the rule that `user_id` would break by this edit. Only Ida is an instructor.
fn broken_rule(user_id: Str, make_edit: fn(edit State)) -> Text? {
  role = if user_id == "ida" { Role.instructor } else { Role.apprentice }
  before = sample_state()
  var after = copy before, tx = saved_state.fake_tx(user_id, Moment.epoch(), role.rank())
  make_edit(edit after)
  saved_state.run_rules(before, after, edit tx)
  tx.broken_rule.map(rule => "{rule.text()}")
}

test "only an instructor can set someone else's name" {
  expect broken_rule(each("ann", "ida"), db => db.names.put("ann", "Ann")) is none
  expect broken_rule("bo", db => db.names.put("ann", "Ann"))
    == "only an instructor can set someone else's name"
}

test "only an instructor can change the patterns" {
  rule = "only an instructor can change the patterns"
  id = each("plain", "new")
  expect broken_rule("ida", db => db.patterns.put(id, plain_weave(:closed))) is none
  expect broken_rule("ann", db => db.patterns.put(id, plain_weave(:closed))) == rule
  expect broken_rule("ann", db => db.patterns.remove("plain")) == rule
}
