// What staff and admins do to other people's accounts. Each can change those of a lower rank, and
// admins can also demote or disable each other. Nobody can change their own, so an admin is always
// left.
//
// Nothing here sets a password or an address, since whoever can do that can sign in as anyone, and
// read what's private to them. People choose their own passwords, by a link that's mailed to them.
import calls
import server/backend { After, Staff, Tx }
import server/members
import server/rules as authors
import ./account { UserName }
import ./account_mail
import ./links
import ./names
import ./roles
import ./roles { Role }
import ./rules
import ./state { database, RelativeKey, State }

// If the role went to whoever joined first, a stranger could take over a new server. If no admin
// can sign in, a new ADMIN_EMAIL adds another, who can then disable the old ones.
pub fn add_first_admin() {
  members.add_admin_from_env_with(
    "ADMIN_EMAIL",
    "ADMIN_PASSWORD",
    database,
    Role.admin.rank(),
    (draft, admin) => { names.add(edit draft.state, admin.id, "Admin") },
  )
}

// An earlier release may have changed accounts and left their rows as they were.
pub fn catch_up_with_accounts() {
  database.change(authors.no_caller(), (db, tx) => follow_accounts(edit db, tx))
}

pub fn follow_accounts(edit db: State, tx: Tx) {
  ids = tx.members.list().items.map(member => copy member.id)
  for id in ids {
    invariant every other: Text {
      db.disabled.has(other) == (old db).disabled.has(other)
        or db.disabled.has(other) == (tx.members.get(other)?.disabled == true)
    }

    note_if_disabled(edit db, tx, id)
  }

  end_staff_permissions(edit db.relatives, tx, ids)
}

fn note_if_disabled(edit db: State, tx: Tx, id: Str) {
  is_disabled = tx.members.get(id)?.disabled == true
  if is_disabled == db.disabled.has(id) { return }  // so that a start has nothing to write
  if is_disabled { db.disabled.insert(id, ()) } else { db.disabled.remove(id) }
}

pub data Person {
  key id: Text,
  name: Text,
  email: Text,
  role: Role,
  is_invited: Bool,
  is_disabled: Bool,
  may_change: Bool,
}

export query list(staff: Staff) -> List<Person> {
  database.members().list().items.map(member => Person {
    id: member.id,
    name: names.current(database.state(), member.id),
    email: member.name,
    role: roles.with_rank(member.role),
    is_invited: member.invited,
    is_disabled: member.disabled,
    may_change: member.role < staff.role
      or (member.role == staff.role and staff.role >= Role.admin.rank() and member.id != staff.id),
  })
}

// Adds a member, and mails them a link. Until they've used it, inviting them again sends a new one.
// Checking the mail settings needs a port, which a transaction can't use. So this returns `After`,
// and Invitation's `save` is the transaction.
export mutation invite(_: Staff, name: UserName, email: Text, role: Role) -> After<Invitation, ()> {
  account_mail.check_can_send()
  After(Invitation { name, email, role })
}

data Invitation { name: UserName, email: Text, role: Role }

Invitation is backend.Change {
  fn save(self, staff: Staff, edit db: State, edit tx: Tx) {
    if @role is not :member { roles.check_at_least(staff.role, :admin) }
    member = links.send(edit db, edit tx, @email, members.as_staff(staff))
    if member.id == tx.user_id { panic("an invitee has never signed in") }
    members.set_role(edit tx, member.id, @role.rank(), members.as_staff(staff), database)
    names.set(edit db, member.id, @name)
  }
}

// Returns the account that has this address, if any, and refuses one that can't be made a buyer or
// a relative.
pub fn find_customer(tx: Tx, email: Str) -> members.Member? {
  known = try tx.members.by_name(email)
  if roles.is_staff(known.role) {
    fail calls.invalid("That address belongs to a member of staff.", field: "email")
  }

  if known.disabled {
    fail calls.invalid("That account has been disabled.", field: "email")
  }

  known
}

// Removes someone who hasn't taken up their invitation, which ends their link and frees their
// address.
export mutation withdraw(staff: Staff, edit db: State, edit tx: Tx, id: Text) {
  members.withdraw_invitation(edit tx, id, members.as_staff(staff), database)
  if id == tx.user_id or db.contracts.has(id) { panic("an invitee has never signed in") }

  names.remove(edit db, id)
  note_if_disabled(edit db, tx, id)
  db.links.remove(id)
  db.buyers.remove(id)
  _ = db.offers.remove_range(:under(id))
  remove_as_relative(edit db.relatives, id)
}

// Takes whichever of these people are on the staff off every buyer's list.
pub fn end_staff_permissions(edit relatives: state.Relatives, tx: Tx, ids: [Text]) {
  claim every id in ids {
    if rules.is_on_the_staff(tx, id) { relatives.count_by(it => it.relative, id) == 0 }
  }

  claim has_lost_only_staff(relatives, old relatives, tx)

  for done, id in ids {
    invariant every earlier in ids[..done] {
      if rules.is_on_the_staff(tx, earlier) { is_nobodys(relatives, earlier) }
    }

    invariant has_lost_only_staff(relatives, old relatives, tx)

    if rules.is_on_the_staff(tx, id) { remove_as_relative(edit relatives, id) }
  }
}

spec fn is_nobodys(relatives: state.Relatives, id: Str) -> Bool {
  every buyer_id: Text { not relatives.has((buyer_id, id)) }
}

spec fn has_lost_only_staff(after: state.Relatives, before: state.Relatives, tx: Tx) -> Bool {
  every key: RelativeKey {
    identical(after.row(key), before.row(key))
      or (rules.is_on_the_staff(tx, key.1) and after.row(key) is none)
  }
}

fn remove_as_relative(edit relatives: state.Relatives, id: Str) {
  claim has_lost_only(relatives, old relatives, id)
  claim is_nobodys(relatives, id)

  for (buyer_id, _) in relatives.all_with_key(it => it.relative, id).keys() {
    relatives.remove((buyer_id, id))
  }
}

spec fn has_lost_only(after: state.Relatives, before: state.Relatives, id: Str) -> Bool {
  every key: RelativeKey {
    identical(after.row(key), before.row(key)) or (key.1 == id and after.row(key) is none)
  }
}

export mutation set_role(staff: Staff, edit _db: State, edit tx: Tx, id: Text, role: Role) {
  roles.check_at_least(staff.role, :admin)
  members.set_role(edit tx, id, role.rank(), members.as_staff(staff), database)
}

// For someone who has left. They're signed out and can't sign in, and their rows stay. Their
// relatives can't look until they're enabled again.
export mutation set_disabled(
  staff: Staff,
  edit db: State,
  edit tx: Tx,
  id: Text,
  is_disabled: Bool,
) {
  if is_disabled {
    members.disable(edit tx, id, members.as_staff(staff), database)
    db.links.remove(id)  // Disabling them has ended it.
  } else {
    members.enable(edit tx, id, members.as_staff(staff), database)
  }

  note_if_disabled(edit db, tx, id)
}
