// What the server does to its data at each start, before it serves anyone.
import server/backend { Tx }
import server/members
import server/rules as authors
import ./disabling
import ./names
import ./permissions
import ./roles { Role }
import ./state { database, State }

// If the role went to whoever joined first, a stranger could take over a new server. If no admin
// can sign in, a new ADMIN_EMAIL adds another, who can then disable the old ones.
pub fn add_first_admin() {
  members.add_admin_from_env_with(
    "ADMIN_EMAIL",
    "ADMIN_PASSWORD",
    database,
    Role.admin.rank(),
    (draft, admin) => { names.add(edit draft.state, admin.id, "Admin") },
  )
}

// An earlier release may have changed accounts and left their rows as they were.
pub fn catch_up_with_accounts() {
  database.change(authors.no_caller(), (db, tx) => follow_accounts(edit db, tx))
}

pub fn follow_accounts(edit db: State, tx: Tx) {
  ids = tx.members.list().items.map(member => copy member.id)
  for id in ids {
    invariant every other: Text {
      db.disabled.has(other) == (old db).disabled.has(other)
        or db.disabled.has(other) == (tx.members.get(other)?.disabled == true)
    }

    disabling.update_list(edit db, tx, id)
  }

  permissions.end_staff_permissions(edit db.relatives, tx, ids)
}
