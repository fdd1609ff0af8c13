// How the rest of the class wove a pattern, for someone who has passed it.
import server/backend { User }
import ../share/grading { Verdict }
import ../share/setup { Setup }
import ./access
import ./account
import ./state { Attempt, State }

// `is_like_mine` says that it's one of the reader's own passes, apart from the shafts' numbers.
pub data Solution {
  key apprentice_id: Text,
  apprentice: Text,
  setup: Setup,
  verdict: Verdict,
  is_like_mine: Bool,
}

// Each classmate's best passing setup, with the fewest shafts first. It's none until the user has
// passed this pattern.
export query solutions(user: User, db: State, pattern_id: Text) -> List<Solution>? {
  if not access.has_passed(db, user, pattern_id) { return none }

  var own_groupings = List<List<Int?>>(), best = Map<Text, Attempt>()
  for key in db.attempts.all().under(pattern_id).keys() {
    attempt = access.shared_pass(db, user, key) else continue
    if key.1 == user.id {
      own_groupings.push(grouping(attempt.setup))
    } else if best.get(key.1) is not some(earlier)
        or attempt.verdict.shafts < earlier.verdict.shafts {
      best[key.1] = attempt
    }
  }

  solutions = best.map((apprentice_id, attempt) => Solution {
    apprentice_id,
    apprentice: account.name_of(db, apprentice_id),
    setup: attempt.setup,
    verdict: attempt.verdict,
    is_like_mine: own_groupings.has(grouping(attempt.setup)),
  })

  solutions.sorted_by(solution => (solution.verdict.shafts, solution.apprentice[..]))
}

// For each thread, the first thread that's on the same shaft. Numbering doesn't change that.
fn grouping(setup: Setup) -> List<Int?> {
  setup.threading.map(shaft => setup.threading.find(shaft))
}
