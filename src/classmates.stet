// How the rest of the class wove a pattern, for someone who has passed it.
import server/backend { User }
import ../share/grading { Verdict }
import ../share/setup { Setup }
import ./access
import ./account
import ./promises {
  awaits_release, has_a_pass, is_as_good, is_best_pass, is_saved_pass, saved_attempt,
}
import ./state { Attempt, AttemptKey, State }

// `is_like_mine` says that it's one of the reader's own passes, apart from the shafts' numbers.
pub data Solution {
  key apprentice_id: Text,
  apprentice: Text,
  setup: Setup,
  verdict: Verdict,
  is_like_mine: Bool,
}

spec fn Solution.shows(self, db: State, key: AttemptKey) -> Bool {
  saved_attempt(db, key) is some(saved)
    and @apprentice_id == key.1
    and @apprentice == (db.names.row(key.1) else "")
    and @setup == saved.setup
    and @verdict == saved.verdict
}

// Each classmate's best passing setup, with the fewest shafts first. It's none until the user has
// passed this pattern, and for a test piece, until it's released too.
export query solutions(user: User, db: State, pattern_id: Text) -> List<Solution>? {
  claim succeeds
    and (result is not none)
      == (not awaits_release(db, pattern_id) and has_a_pass(db, pattern_id, user.id))

  // Nobody is sent a classmate's failed attempt, or any pass but their best.
  claim if succeeds and result is some(listed) {
    every solution in listed {
      any key: AttemptKey {
        key.0 == pattern_id
          and key.1 != user.id
          and is_best_pass(db, key)
          and solution.shows(db, key)
      }
    }
  }

  // Every classmate who has passed is there, once.
  claim if succeeds and result is some(listed) {
    listed.all_distinct(solution => solution.apprentice_id) and every key: AttemptKey {
      if key.0 == pattern_id and key.1 != user.id and is_saved_pass(db, key) {
        any solution in listed { solution.apprentice_id == key.1 }
      }
    }
  }

  claim if succeeds and result is some(listed) {
    every at in 1..listed.size { listed[at - 1].verdict.shafts <= listed[at].verdict.shafts }
  }

  if not access.may_see_classmates(db, user, pattern_id) { return none }

  var own_groupings = List<List<Int?>>(), best = Map<Text, Attempt>()
  keys = db.attempts.all().under(pattern_id).keys()
  for done, key in keys {
    invariant every seen in keys[..done] {
      seen.1 == user.id or not is_saved_pass(db, seen) or best.has(seen.1)
    }

    invariant every id, kept in best {
      id != user.id and any chosen in keys[..done] {
        chosen.1 == id
          and is_saved_pass(db, chosen)
          and saved_attempt(db, chosen) == kept
          and every seen in keys[..done] {
            seen.1 != id or not is_saved_pass(db, seen) or is_as_good(db, chosen, seen)
          }
      }
    }

    attempt = access.shared_pass(db, user, key) else continue
    if key.1 == user.id {
      own_groupings.push(grouping(attempt.setup))
    } else if best.get(key.1) is not some(earlier)
        or attempt.verdict.shafts < earlier.verdict.shafts {
      best[key.1] = attempt
    }
  }

  prove every key: AttemptKey {
    if key.0 == pattern_id and is_saved_pass(db, key) { keys.has(key) }
  }

  prove every key: AttemptKey {
    if key.0 == pattern_id and key.1 != user.id and is_saved_pass(db, key) { best.has(key.1) }
  }

  prove every id, kept in best {
    any key in keys {
      key.0 == pattern_id
        and key.1 == id
        and is_best_pass(db, key)
        and saved_attempt(db, key) == kept
    }
  }

  solutions = best.map((apprentice_id, attempt) => Solution {
    apprentice_id,
    apprentice: account.name_of(db, apprentice_id),
    setup: attempt.setup,
    verdict: attempt.verdict,
    is_like_mine: own_groupings.has(grouping(attempt.setup)),
  })

  prove every solution in solutions {
    best.get(solution.apprentice_id) is some(kept)
      and kept.setup == solution.setup
      and kept.verdict == solution.verdict
      and solution.apprentice == (db.names.row(solution.apprentice_id) else "")
  }

  prove every id, _ in best {
    any solution in solutions { solution.apprentice_id == id }
  }

  prove solutions.all_distinct(solution => solution.apprentice_id)
  solutions.sorted_by(solution => (solution.verdict.shafts, solution.apprentice[..]))
}

// For each thread, the first thread that's on the same shaft. Numbering doesn't change that.
fn grouping(setup: Setup) -> List<Int?> {
  setup.threading.map(shaft => setup.threading.find(shaft))
}
