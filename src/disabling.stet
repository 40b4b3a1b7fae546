// Disables and enables accounts. A query can't read the accounts, so `db.disabled` lists the
// disabled ones, and this file keeps that up to date.
import server/backend { Tx }
import server/members
import ./state { database, State }

pub fn set(
  edit db: State,
  edit tx: Tx,
  id: Str,
  is_disabled: Bool,
  permission: members.Permission,
) {
  if is_disabled {
    members.disable(edit tx, id, permission, database)
    db.links.remove(id)  // Disabling them has ended it.
  } else {
    members.enable(edit tx, id, permission, database)
  }

  update_list(edit db, tx, id)
}

// Lists this id just if it's a disabled account's.
pub fn update_list(edit db: State, tx: Tx, id: Str) {
  is_disabled = tx.members.get(id)?.disabled == true
  if is_disabled == db.disabled.has(id) { return }  // so that a start has nothing to write
  if is_disabled { db.disabled.insert(id, ()) } else { db.disabled.remove(id) }
}
