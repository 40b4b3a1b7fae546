// Signing in, and a user's own account.
import calls
import server/backend { Password, Session, User }
import ./names
import ./roles { Role }
import ./state { database, State }

pub type UserName = state.UserName

export query my_name(user: User, db: State) -> Text { names.current(db, user.id) }

export query is_admin(user: User) -> Bool { user.role >= Role.admin.rank() }

// Accounts only come from invitations, so this refuses everyone. The page never calls it, and it's
// kept so that a direct call is told why.
export mutation join(name: UserName, email: Text, password: Password, code: Text?) by anyone {
  _ = (name, email, password, code)  // A call is only read if its fields have these names.
  fail calls.forbidden("You need an invitation to join.")
}

export mutation sign_in(edit session: Session, email: Text, password: Password) by anyone {
  safe to repeat

  backend.sign_in(edit session, email, password, database)
}

export mutation change_password(
  edit session: Session,
  user: User,
  old_password: Password,
  new_password: Password,
) {
  backend.change_password(edit session, user, old_password, new_password, database, (_, _) => {})
}
