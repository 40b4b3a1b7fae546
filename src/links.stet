// The links by which invitees choose their first password. A new link ends the old one, and the
// library doesn't say whose that was or whether it still works, so `db.links` keeps track.
import server/backend { Tx }
import server/members
import server/password_reset
import ./state { database, Link, State }

pub const lifetime = 7 * 24h

// Mails a link, and adds a member if the address has none.
pub fn send(
  edit db: State,
  edit tx: Tx,
  email: Str,
  permission: members.Permission,
) -> members.Member {
  member = password_reset.invite(edit tx, email, permission, database)
  db.links.put(member.id, Link { sender_id: tx.user_id, sent_at: tx.now })
  member
}

// Whether the invitee has a link that still works, from someone other than the caller.
pub fn has_one_from_another(db: State, tx: Tx, invitee_id: Str) -> Bool {
  link = db.links.get(invitee_id) else return false
  link.sender_id != tx.user_id and tx.now < link.sent_at + lifetime
}
