// No query's work may grow faster than the attempts that it reads, since an open page runs its
// queries again at every save. These call them directly, and fail by running out of time.
import server/backend { fake_user }
import server/private_rows { Private }
import ../../share/grading { judge }
import ../attempts
import ../classmates
import ../helpers/weaves { trial, twill, twill_lean }
import ../pass_counts
import ../patterns
import ../progress
import ../sittings
import ../state { Attempt, Pattern, Sitting, State }

const attempt_count = 20_000

// The attempts are shared out evenly, and all pass. Patterns and apprentices have ids from "0".
fn course(patterns: Int, apprentices: Int) -> State {
  (design, setup) = (twill(), twill_lean())
  attempt = Attempt { setup, verdict: judge(setup, design.cloth), handed_in: Moment.epoch() }
  var db = State {}
  for pattern in 0..patterns {
    db.patterns.insert("{pattern}", Pattern { design, stage: :open })
    for apprentice in 0..apprentices {
      for number in 1..=attempt_count / (patterns * apprentices) {
        db.attempts.insert(("{pattern}", "{apprentice}", number), Private("{apprentice}", attempt))
      }
    }
  }

  db
}

test "classmates' setups come quickly to someone who has passed many times" {
  db = course(patterns: 1, apprentices: 2)
  expect classmates.solutions(fake_user("0"), db, "0")?.map(it => it.apprentice_id) == some(["1"])
}

test "each query about attempts is quick, however they're shared out" {
  (patterns, apprentices) = each((1, 1), (1, 100), (1, 20_000), (100, 1), (20_000, 1))
  (db, user) = (course(patterns, apprentices), fake_user("0"))
  per_pattern = attempt_count / (patterns * apprentices)

  expect attempts.all(user, db).size == per_pattern * patterns
  expect attempts.at_pattern(user, db, "0").size == per_pattern
  expect attempts.get(user, db, "0", "0", per_pattern).attempt_count == per_pattern
  expect attempts.last_setup(user, db, "0") == twill_lean()
  expect progress.standings(user, db).size == patterns
  expect classmates.solutions(user, db, "0")?.size == apprentices - 1

  class_ids = List.filled_by(apprentices, at => "{at}")
  expect pass_counts.among(db, user, class_ids).sum(it => it.passed) == patterns * apprentices
}

test "an apprentice's queries about test pieces are quick, however many have been started" {
  (pieces, apprentices) = each((1, 20_000), (20_000, 1))
  var db = State {}
  for piece in 0..pieces {
    db.patterns.insert("{piece}", Pattern { design: trial(), stage: :open })
    for apprentice in 0..apprentices {
      db.sittings.insert(("{piece}", "{apprentice}"), Sitting { started: Moment.epoch() })
    }
  }

  expect patterns.list(fake_user("0"), db).count(it => it.design.cloth is not none) == pieces
  expect sittings.at_pattern(fake_user("0"), db, Moment.epoch(), "0").size == 1
}
