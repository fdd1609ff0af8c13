// Signing in, and a user's own account.
import calls { Edit }
import server/backend { Password, Session, User }
import ./access
import ./promises { teaches }
import ./roles { Role }
import ./state { database, State }

pub type UserName = state.UserName

pub fn name_of(db: State, user_id: Str) -> Text { db.names.get(user_id) else "" }

export query my_name(user: User, db: State) -> UserName {
  db.names.get(user.id) else panic("every account has a name")
}

// The first admin begins as "Admin", and will want their own name on the feedback that they write.
export mutation rename(user: User, edit db: State, change: Edit<UserName>) -> UserName {
  name = change.over(my_name(user, db))
  db.names.put(user.id, name)
  name
}

export query is_signed_in(user: User?) -> Bool by anyone { user is not none }
export query is_instructor(user: User) -> Bool { access.is_instructor(user) }
export query is_admin(user: User) -> Bool { user.role >= Role.admin.rank() }

// Two people can have the same name, so an instructor's screens put these beside the names. They're
// sent apart from the attempts, so that no reply about a classmate has a place for one.
export query addresses(user: User) -> Map<Text, Text> {
  claim if succeeds and not teaches(user) {
    every id, _ in result { id == user.id }
  }

  access.addresses(user)
}

// Everyone has to be invited, since a second address would let an apprentice read classmates'
// setups without passing. The page never calls this. It only tells anyone who does why not.
// allow(unread): these are what such a caller sends.
export mutation join(
  edit _: Session,
  name: UserName,
  email: Text,
  password: Password,
  code: Text?,
) by anyone {
  safe to repeat

  claim fails and backend.sign_up_with_code never called

  fail calls.forbidden("You need an invitation to join.")
}

export mutation sign_in(edit session: Session, email: Text, password: Password) by anyone {
  safe to repeat

  backend.sign_in(edit session, email, password, database)
}

export mutation change_password(
  edit session: Session,
  user: User,
  old_password: Password,
  new_password: Password,
) {
  backend.change_password(edit session, user, old_password, new_password, database, (_, _) => {})
}
