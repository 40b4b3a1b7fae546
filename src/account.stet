// Signing in, and a user's own account.
import calls
import server/backend { Password, Session, User }
import ./roles { Role }
import ./state { database, State }

pub type UserName = state.UserName

pub fn name_of(db: State, user_id: Str) -> Text { db.names.get(user_id) else "" }

// The name that a buyer had when they accepted an offer.
pub fn name_on_contract(db: State, buyer_id: Str) -> Text {
  db.contract_names.get(buyer_id) else name_of(db, buyer_id)
}

// Names an account that has just been made.
pub fn add_name(edit db: State, user_id: Str, name: UserName) {
  if db.contracts.has(user_id) { panic("someone new has no contract") }
  db.names.insert(user_id, name)
}

pub fn set_name(edit db: State, user_id: Str, name: UserName) {
  if db.contracts.has(user_id) and not db.contract_names.has(user_id) {
    db.contract_names.insert(user_id, db.names.get(user_id) else panic("a buyer has a name"))
  }

  db.names.put(user_id, name)
}

export query my_name(user: User, db: State) -> Text { name_of(db, user.id) }

export query is_admin(user: User) -> Bool { user.role >= Role.admin.rank() }

// Accounts only come from invitations, so this refuses everyone. The page never calls it, and it's
// kept so that a direct call is told why.
export mutation join(name: UserName, email: Text, password: Password, code: Text?) by anyone {
  _ = (name, email, password, code)  // A call is only read if its fields have these names.
  fail calls.forbidden("You need an invitation to join.")
}

export mutation sign_in(edit session: Session, email: Text, password: Password) by anyone {
  safe to repeat

  backend.sign_in(edit session, email, password, database)
}

export mutation change_password(
  edit session: Session,
  user: User,
  old_password: Password,
  new_password: Password,
) {
  backend.change_password(edit session, user, old_password, new_password, database, (_, _) => {})
}
