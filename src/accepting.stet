// How a buyer turns an offer into their contract.
import calls { Seen }
import server/backend { Tx, User }
import ./access
import ./notices
import ./offers
import ./offers { Offer }
import ./state { Contract, State }

const withdrawn = "The sales team has withdrawn that offer."
const revised = "That offer has changed since you saw it. Please read it again before you accept."

// `seen` comes from the browser, so it's only compared. The contract's terms come from the saved
// offer.
export mutation accept(user: User, edit db: State, edit tx: Tx, seen: Seen<Offer>) {
  // The buyer gets exactly the terms that they were shown.
  claim if succeeds { db.contracts.row(user.id)?.details == seen.value.details }
  claim if succeeds { db.contracts.row(user.id)?.letter == seen.value.letter }

  // A buyer who has no contract can accept any open offer that's still as they saw it.
  claim if old may_accept(db, user.id, seen.value, tx.now) { succeeds }

  Offer { buyer_id, id, .. } = seen.value
  _ = access.permit(db, user, buyer_id, :accept)
  if db.contracts.has(buyer_id) { fail calls.invalid("You've already accepted an offer.") }

  saved = db.offers.get((buyer_id, id)) else fail calls.invalid(withdrawn)
  letter = saved.letter else fail calls.invalid(withdrawn)
  if saved.details.has_expired(tx.now) {
    fail calls.invalid("That offer has expired. The sales team can extend it.")
  }

  seen.check_unchanged(offers.shown(buyer_id, id, saved), message: revised)
  contract = Contract { offer_id: id, letter, details: saved.details, accepted_at: tx.now }
  db.contracts.insert(buyer_id, contract)
  notices.offer_accepted(db, edit tx, buyer_id, saved.details)
}

spec fn may_accept(db: State, user_id: Str, offer: Offer, now: Moment) -> Bool {
  db.buyers.has(user_id)
    and not db.contracts.has(user_id)
    and offers.is_saved(offer, db, user_id)
    and offers.is_open(offer, now)
}
