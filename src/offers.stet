// A buyer's offers, as they're shown to whoever may look.
import server/backend { Now, User }
import ../share/comparison { Letter }
import ../share/offer_details { Details }
import ./access
import ./account
import ./roles
import ./state { State }

pub type Standing = access.Standing

// An offer as someone saw it. Their screen may be out of date, so the page passes this back in
// place of an id, and a mutation refuses if any of it has changed since.
pub data Offer {
  key id: Text,
  buyer_id: Text,
  letter: Letter?,
  details: Details,
  changed_at: Moment,
}

pub data Contract { letter: Letter, details: Details, accepted_at: Moment }

// Once there's a contract, the three lists are empty.
pub data Folder {
  buyer_name: Text,
  standing: Standing,
  open: List<Offer> = [],
  expired: List<Offer> = [],
  drafts: List<Offer> = [],
  contract: Contract? = none,
}

pub fn shown(buyer_id: Str, id: Str, saved: state.Offer) -> Offer {
  Offer { id, buyer_id, letter: saved.letter, details: saved.details, changed_at: saved.changed_at }
}

export query folder(user: User, db: State, now: Now, buyer_id: Text) -> Folder {
  // Only the buyer, the staff and the relatives who are allowed right now get an answer.
  claim if succeeds {
    user.id == buyer_id or roles.is_staff(user.role) or db.relatives.has((buyer_id, user.id))
  }

  standing = access.permit(db, user, buyer_id, :look)
  var found = Folder { buyer_name: account.name_of(db, buyer_id), standing }
  if access.contract(db, user, buyer_id)
      is some(state.Contract { letter, details, accepted_at, .. }) {
    found.contract = Contract { letter, details, accepted_at }
    return found
  }

  for (id, saved) in access.offers(db, user, buyer_id) {
    offer = shown(buyer_id, id, saved)
    if saved.letter is none {
      found.drafts.push(offer)
    } else if saved.details.has_expired(now) {
      found.expired.push(offer)
    } else {
      found.open.push(offer)
    }
  }

  found.open.sort_by(offer => Int(offer.letter else panic("an open offer has a letter")))
  found
}
