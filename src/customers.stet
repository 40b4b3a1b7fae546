// Who can be made a buyer or a relative.
import calls
import server/backend { Tx }
import server/members
import ./roles

// Returns the account that has this address, if any, and refuses one that can't be made a buyer or
// a relative.
pub fn find(tx: Tx, email: Str) -> members.Member? {
  known = try tx.members.by_name(email)
  if roles.is_staff(known.role) {
    fail calls.invalid("That address belongs to a member of staff.", field: "email")
  }

  if known.disabled {
    fail calls.invalid("That account has been disabled.", field: "email")
  }

  known
}
