// Who may see and do what. Queries and mutations get their rows from these functions, and don't
// test the user themselves.
import calls
import server/backend { Staff, User }
import ./roles { Role }
import ./state { Pattern, State }

// An admin can do all that an instructor can.
pub fn is_instructor(user: User) -> Bool { user.role >= Role.instructor.rank() }

// ## Patterns

fn may_see(user: User, saved: Pattern) -> Bool { saved.stage is not :draft or is_instructor(user) }

// The patterns that this user may see, with their ids, oldest first.
pub fn patterns(db: State, user: User) -> List<(Text, Pattern)> {
  db.patterns.all().to_list().filter(((_, saved)) => may_see(user, saved))
}

// A draft gets the same answer as a pattern that doesn't exist.
pub fn pattern(db: State, user: User, id: Str) -> Pattern {
  claim if succeeds {
    result.stage is not :draft or user.role >= Role.instructor.rank()
  }

  if db.patterns.get(id) is some(saved) and may_see(user, saved) { return saved }
  fail calls.not_found(no_such_pattern)
}

// Any instructor may change any pattern, since they teach one class.
pub fn pattern_to_change(db: State, _: Staff, id: Str) -> Pattern {
  db.patterns.get(id) else fail calls.not_found(no_such_pattern)
}

const no_such_pattern = "That pattern isn't here. It may have been taken down."
