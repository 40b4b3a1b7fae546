// How staff prepare offers. An offer starts as a draft, is sent to the buyer, and becomes a draft
// again if it's withdrawn.
import calls { Edit, Seen }
import server/backend { Now, Tx, User }
import ../share/comparison { Letter }
import ../share/offer_details { Details }
import ./access
import ./notices
import ./offers
import ./offers { Offer }
import ./roles
import ./state { State }

// The staff's screens await this, so that nobody else is shown them.
export query folder(user: User, db: State, now: Now, buyer_id: Text) -> offers.Folder {
  claim if succeeds { roles.is_staff(user.role) and user.id != buyer_id }
  claim if succeeds { result.buyer_name == (db.names.row(buyer_id) else "") }
  claim if succeeds { offers.shows_the_saved_contract(result, db, buyer_id) }

  _ = access.permit(db, user, buyer_id, :prepare_offers)
  offers.folder(user, db, now, buyer_id)
}

// Returns the new draft's id.
export mutation draft(
  user: User,
  edit db: State,
  edit tx: Tx,
  buyer_id: Text,
  details: Details,
) -> Text {
  access.permit_preparing(db, user, buyer_id)
  check_closing_time(details, tx.now)
  id = tx.new_id()
  db.offers.insert((buyer_id, id), state.Offer { details, changed_at: tx.now })
  id
}

export mutation revise(
  user: User,
  edit db: State,
  edit tx: Tx,
  buyer_id: Text,
  id: Text,
  change: Edit<Details>,
) -> Details {
  saved = access.offer_to_prepare(db, user, buyer_id, id)
  details = change.over(saved.details)
  if details != saved.details {
    check_closing_time(details, tx.now)
    db.offers.put((buyer_id, id), state.Offer { ..saved, details, changed_at: tx.now })
  }

  details
}

export mutation send(user: User, edit db: State, edit tx: Tx, seen: Seen<Offer>) {
  Offer { buyer_id, id, .. } = seen.value
  saved = as_seen(db, user, seen)
  if saved.letter is not none { fail calls.invalid("That offer has already been sent.") }
  if saved.details.has_expired(tx.now) {
    fail calls.invalid("That offer's closing time has passed. Change it, and then send the offer.")
  }

  letter = Letter.all.first_where(
    it => db.offers.count_by(index => index.letter, (buyer_id, Int(it))) == 0
  ) else fail calls.invalid("A buyer can have six offers at a time. Withdraw one first.")
  db.offers.put((buyer_id, id), state.Offer { ..saved, letter, changed_at: tx.now })
  notices.offer_sent(db, edit tx, buyer_id, saved.details)
}

export mutation withdraw(user: User, edit db: State, edit tx: Tx, seen: Seen<Offer>) {
  Offer { buyer_id, id, .. } = seen.value
  saved = as_seen(db, user, seen)
  db.offers.put((buyer_id, id), state.Offer { ..saved, letter: none, changed_at: tx.now })
}

export mutation delete(user: User, edit db: State, seen: Seen<Offer>) {
  Offer { buyer_id, id, .. } = seen.value
  if as_seen(db, user, seen).letter is not none {
    fail calls.invalid("Withdraw that offer before you delete it.")
  }

  db.offers.remove((buyer_id, id))
}

// Returns the saved offer, as long as it's still what the screen showed.
fn as_seen(db: State, user: User, seen: Seen<Offer>) -> state.Offer {
  Offer { buyer_id, id, .. } = seen.value
  saved = access.offer_to_prepare(db, user, buyer_id, id)
  seen.check_unchanged(offers.shown(buyer_id, id, saved))
  saved
}

fn check_closing_time(details: Details, now: Moment) {
  if details.has_expired(now) {
    fail calls.invalid("That time has already passed.", field: "closes_at")
  }
}
