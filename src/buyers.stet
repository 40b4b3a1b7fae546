// The staff's list of prospective residents.
import calls { Seen }
import fields
import unicode
import server/backend { After, Now, Staff, Tx, User }
import server/members
import ../share/stopped
import ./access
import ./account { UserName }
import ./account_mail
import ./customers
import ./links
import ./names
import ./notices
import ./roles
import ./state { Buyer, State }

pub type Progress = needs_offers | deciding | accepted

pub data ListedBuyer { key id: Text, name: Text, email: Text, progress: Progress, added_at: Moment }

pub ListedBuyer is fields.Fields

export query list(_: Staff, db: State, now: Now) -> List<ListedBuyer> {
  db.buyers.all().map(row => {
    (id, Buyer { email, added_at }) = (row.key(), row.value())
    ListedBuyer {
      id,
      name: names.current(db, id),
      email,
      progress: progress_of(db, id, now),
      added_at,
    }
  })
}

fn progress_of(db: State, buyer_id: Str, now: Moment) -> Progress {
  if db.contracts.has(buyer_id) { return :accepted }

  sent = db.offers.all().under(buyer_id).values().filter(offer => offer.letter is not none)
  if sent.all(offer => offer.details.has_expired(now)) { :needs_offers } else { :deciding }
}

// Makes someone a buyer, and returns their id. If they have no password yet, they're mailed a link
// to choose one, so adding a buyer again, under the same name, replaces a link that has expired.
export mutation add(_: Staff, name: UserName, email: Text) -> After<NewBuyer, Text> {
  account_mail.check_can_send()
  After(NewBuyer { name, email })
}

data NewBuyer { name: UserName, email: Text }

NewBuyer is backend.Change {
  fn save(self, staff: Staff, edit db: State, edit tx: Tx) -> Text {
    if tx.members.by_name(@email) is some(known) { check_is_same_buyer(db, known, @name) }
    member = match customers.find(tx, @email) {
      some(known) if not known.invited => known
      else => links.send(edit db, edit tx, @email, members.as_staff(staff))
    }

    if not db.buyers.has(member.id) {
      db.buyers.insert(member.id, Buyer { email: member.name, added_at: tx.now })
    } else if not member.invited {
      fail calls.invalid("There's already a buyer with that address.", field: "email")
    }

    // `customers.find` has refused the caller's own address. The prover can't see that, and needs
    // it for the rule that nobody changes their own name as a buyer.
    if member.id == tx.user_id { panic("a member of staff's address is refused") }
    names.set(edit db, member.id, @name)
    member.id
  }
}

// A couple may share an address, and the second mustn't take over the first's account and offers.
fn check_is_same_buyer(db: State, known: members.Member, name: Str) {
  saved_name = names.current(db, known.id)
  if not db.buyers.has(known.id) or unicode.name_key(saved_name) == unicode.name_key(name) {
    return
  }

  advice = "If their name is wrong, use Change name on their page."
  fail calls.invalid(
    "That address belongs to {saved_name.trim()}, who is already a buyer. {advice}",
    field: "email",
  )
}

// `seen` is the name that the form showed. `has_untold_change` says that the form has seen it
// change since, which stops the save even if it has changed back.
export mutation rename(
  user: User,
  edit db: State,
  edit tx: Tx,
  buyer_id: Text,
  seen: Seen<Text>,
  name: UserName,
  has_untold_change: Bool = false,
) {
  // Staff can rename any buyer but themselves, if the name is still the one that they saw.
  claim succeeds
    == (old db.buyers.has(buyer_id)
      and roles.is_staff(user.role)
      and user.id != buyer_id
      and not has_untold_change
      and seen.value == (old db.names.row(buyer_id) else ""))

  claim if succeeds { db.names.row(buyer_id) == name }

  // Nothing else changes, for this buyer or anyone else.
  claim every id: Text {
    id == buyer_id or identical(db.names.row(id), old db.names.row(id))
  }

  claim identical(db, State { ..old db, names: db.names, contract_names: db.contract_names })
  claim identical(tx.members, old tx.members)
  claim every id: Text {
    if db.contracts.has(id) { names.on_contract(db, id) == old names.on_contract(db, id) }
  }

  _ = access.permit(db, user, buyer_id, :rename)
  old_name = names.current(db, buyer_id)
  if has_untold_change or seen.value != old_name { fail stopped.by_new_name(old_name) }
  if name == old_name { return }

  names.set(edit db, buyer_id, name)
  if not db.disabled.has(buyer_id) { notices.name_changed(db, edit tx, buyer_id, old_name, name) }
}
