// A buyer's offers, as they're shown to whoever may look.
import server/backend { Now, User }
import ../share/comparison { Letter }
import ../share/offer_details { Details }
import ./access
import ./names
import ./roles
import ./state { State }

pub type Standing = access.Standing

// An offer as someone saw it. Their screen may be out of date, so the page passes this back in
// place of an id, and a mutation refuses if any of it has changed since.
pub data Offer {
  key id: Text,
  buyer_id: Text,
  letter: Letter?,
  details: Details,
  changed_at: Moment,
}

pub data Contract { letter: Letter, details: Details, accepted_by: Text, accepted_at: Moment }

// Once there's a contract, the three lists are empty.
pub data Folder {
  buyer_name: Text,
  standing: Standing,
  open: List<Offer> = [],
  expired: List<Offer> = [],
  drafts: List<Offer> = [],
  contract: Contract? = none,
}

pub fn shown(buyer_id: Str, id: Str, saved: state.Offer) -> Offer {
  Offer { id, buyer_id, letter: saved.letter, details: saved.details, changed_at: saved.changed_at }
}

export query folder(user: User, db: State, now: Now, buyer_id: Text) -> Folder {
  // The buyer, the staff and the relatives who are allowed right now get an answer, and nobody
  // else does. No relative of a disabled buyer does.
  claim succeeds
    == (db.buyers.has(buyer_id)
      and (user.id == buyer_id
        or roles.is_staff(user.role)
        or (db.relatives.has((buyer_id, user.id)) and not db.disabled.has(buyer_id))))

  claim if succeeds { result.buyer_name == (db.names.row(buyer_id) else "") }
  claim if succeeds { shows_the_saved_contract(result, db, buyer_id) }

  // Each offer that's shown is one of this buyer's, as it was saved. An open one has been sent and
  // hasn't expired.
  claim if succeeds {
    every offer in result.open { is_saved(offer, db, buyer_id) and is_open(offer, now) }
  }

  claim if succeeds {
    every offer in result.expired { is_saved(offer, db, buyer_id) and is_expired(offer, now) }
  }

  claim if succeeds {
    every offer in result.drafts { is_saved(offer, db, buyer_id) and offer.letter is none }
  }

  // Only staff get drafts, and never those that are meant for themselves.
  claim if succeeds and not result.drafts.is_empty() {
    roles.is_staff(user.role) and user.id != buyer_id
  }

  // Until the buyer accepts, no offer that they could accept is left out of the comparison.
  claim if succeeds and not db.contracts.has(buyer_id) {
    every id: Text {
      if db.offers.row((buyer_id, id)) is some(saved) and is_open(shown(buyer_id, id, saved), now) {
        result.open.has(shown(buyer_id, id, saved))
      }
    }
  }

  standing = access.permit(db, user, buyer_id, :look)
  var found = Folder { buyer_name: names.current(db, buyer_id), standing }
  if access.contract(db, user, buyer_id)
      is some(state.Contract { letter, details, accepted_at, .. }) {
    accepted_by = names.on_contract(db, buyer_id)
    found.contract = Contract { letter, details, accepted_by, accepted_at }
    return found
  }

  visible = access.offers(db, user, buyer_id)
  for done, (id, saved) in visible {
    invariant every (earlier_id, earlier) in visible[..done] {
      if is_open(shown(buyer_id, earlier_id, earlier), now) {
        found.open.has(shown(buyer_id, earlier_id, earlier))
      }
    }

    offer = shown(buyer_id, id, saved)
    if saved.letter is none {
      found.drafts.push(offer)
    } else if saved.details.has_expired(now) {
      found.expired.push(offer)
    } else {
      found.open.push(offer)
    }
  }

  found.open.sort_by(offer => Int(offer.letter else panic("an open offer has a letter")))
  found
}

// The contract that's shown is the saved one, under the name that its buyer accepted it in, whoever
// looks and whatever has become of the offers.
pub spec fn shows_the_saved_contract(found: Folder, db: State, buyer_id: Str) -> Bool {
  saved = db.contracts.row(buyer_id) else return found.contract is none
  found.contract is some(contract)
    and names.is_accepted_under(db, buyer_id, contract.accepted_by)
    and contract.details == saved.details
    and contract.letter == saved.letter
    and contract.accepted_at == saved.accepted_at
    and found.open.is_empty()
    and found.expired.is_empty()
    and found.drafts.is_empty()
}

pub spec fn is_saved(offer: Offer, db: State, buyer_id: Str) -> Bool {
  offer.buyer_id == buyer_id
    and db.offers.row((buyer_id, offer.id)) is some(saved)
    and offer.letter == saved.letter
    and offer.details == saved.details
    and offer.changed_at == saved.changed_at
}

pub spec fn is_open(offer: Offer, now: Moment) -> Bool {
  offer.letter is not none and not offer.details.has_expired(now)
}

spec fn is_expired(offer: Offer, now: Moment) -> Bool {
  offer.letter is not none and offer.details.has_expired(now)
}
