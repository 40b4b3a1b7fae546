// The People screen's calls, by which staff and admins change other people's accounts. Each can
// change those of a lower rank, and admins can also demote or disable each other. Nobody can change
// their own, so an admin is always left.
//
// Nothing here sets a password or an address, since whoever can do that can sign in as anyone, and
// read what's private to them. People choose their own passwords, by a link that's mailed to them.
import server/backend { After, Staff, Tx }
import server/members
import ./account { UserName }
import ./account_mail
import ./disabling
import ./links
import ./names
import ./permissions
import ./roles
import ./roles { Role }
import ./state { database, State }

pub data Person {
  key id: Text,
  name: Text,
  email: Text,
  role: Role,
  is_invited: Bool,
  is_disabled: Bool,
  may_change: Bool,
}

export query list(staff: Staff) -> List<Person> {
  database.members().list().items.map(member => Person {
    id: member.id,
    name: names.current(database.state(), member.id),
    email: member.name,
    role: roles.with_rank(member.role),
    is_invited: member.invited,
    is_disabled: member.disabled,
    may_change: member.role < staff.role
      or (member.role == staff.role and staff.role >= Role.admin.rank() and member.id != staff.id),
  })
}

// Adds a member, and mails them a link. Until they've used it, inviting them again sends a new one.
// Checking the mail settings needs a port, which a transaction can't use. So this returns `After`,
// and Invitation's `save` is the transaction.
export mutation invite(_: Staff, name: UserName, email: Text, role: Role) -> After<Invitation, ()> {
  account_mail.check_can_send()
  After(Invitation { name, email, role })
}

data Invitation { name: UserName, email: Text, role: Role }

Invitation is backend.Change {
  fn save(self, staff: Staff, edit db: State, edit tx: Tx) {
    if @role is not :member { roles.check_at_least(staff.role, :admin) }
    member = links.send(edit db, edit tx, @email, members.as_staff(staff))

    // `send` refuses anyone who has had a password, as the caller has. The prover can't see that,
    // and needs it for the rule that nobody changes their own name as a buyer.
    if member.id == tx.user_id { panic("an invitee has never signed in") }
    members.set_role(edit tx, member.id, @role.rank(), members.as_staff(staff), database)
    names.set(edit db, member.id, @name)
  }
}

// Removes someone who hasn't taken up their invitation, which ends their link and frees their
// address.
export mutation withdraw(staff: Staff, edit db: State, edit tx: Tx, id: Text) {
  members.withdraw_invitation(edit tx, id, members.as_staff(staff), database)

  // That call refuses anyone who has had a password, so this is neither the caller nor someone who
  // has accepted an offer. The prover can't see that, and needs it for the rules that staff don't
  // change their own name or offers, and that a contract keeps its buyer, name and offers.
  if id == tx.user_id or db.contracts.has(id) { panic("an invitee has never signed in") }

  names.remove(edit db, id)
  disabling.update_list(edit db, tx, id)
  db.links.remove(id)
  db.buyers.remove(id)
  _ = db.offers.remove_range(:under(id))
  permissions.remove_as_relative(edit db.relatives, id)
}

export mutation set_role(staff: Staff, edit _db: State, edit tx: Tx, id: Text, role: Role) {
  roles.check_at_least(staff.role, :admin)
  members.set_role(edit tx, id, role.rank(), members.as_staff(staff), database)
}

// For someone who has left. They're signed out and can't sign in, and their rows stay. Their
// relatives can't look until they're enabled again.
export mutation set_disabled(
  staff: Staff,
  edit db: State,
  edit tx: Tx,
  id: Text,
  is_disabled: Bool,
) {
  disabling.set(edit db, edit tx, id, is_disabled, members.as_staff(staff))
}
