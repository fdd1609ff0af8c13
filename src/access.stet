// Who may see and do what. Queries and mutations get their rows from these functions, and don't
// test the user themselves.
import server/backend { User }
import ./roles { Role }
import ./state { Pattern, State }

// An admin can do all that an instructor can.
pub fn is_instructor(user: User) -> Bool { user.role >= Role.instructor.rank() }

// ## Patterns

fn may_see(user: User, saved: Pattern) -> Bool { saved.stage is not :draft or is_instructor(user) }

// The patterns that this user may see, with their ids, oldest first.
pub fn patterns(db: State, user: User) -> List<(Text, Pattern)> {
  db.patterns.all().to_list().filter(((_, saved)) => may_see(user, saved))
}
