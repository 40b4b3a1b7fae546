// Who may see and do what. Every export that's about one buyer asks here first, and doesn't test
// the user itself.
import calls
import server/backend { User }
import server/private_rows
import ./roles
import ./roles { Role }
import ./state { Contract, Offer, State, Stay }

// What a user is to a buyer.
pub type Standing = buyer | relative | staff

pub type Action = look | read_stays | prepare_offers | rename | accept

// Returns none for a stranger.
fn standing_of(db: State, user: User, buyer_id: Str) -> Standing? {
  if not db.buyers.has(buyer_id) { return none }

  // A buyer who joins the staff is still just the buyer in their own affairs.
  if user.id == buyer_id { return :buyer }
  if roles.is_staff(user.role) { return :staff }

  // A buyer who can't sign in couldn't stop them.
  if db.disabled.has(buyer_id) { return none }
  if db.relatives.has((buyer_id, user.id)) { return :relative }
  none
}

// Says why an action isn't allowed, or gives none if it is. The first row that matches wins.
table refusal(action: Action, standing: Standing) -> Str? {
  :look           | _      => none
  :read_stays     | :staff => "Staff can't see a buyer's lengths of stay."
  :read_stays     | _      => none
  :prepare_offers | :staff => none
  :prepare_offers | _      => "Only staff can prepare offers, and never their own."
  :rename         | :staff => none
  :rename         | _      => "Only staff can change a buyer's name, and never their own."
  :accept         | :buyer => none
  :accept         | _      => "Only the buyer can accept an offer."
}

// Fails unless `user` may do `action` for this buyer. A stranger can't tell whether the buyer
// exists.
pub fn permit(db: State, user: User, buyer_id: Str, action: Action) -> Standing {
  // Nobody but the buyer and the staff can do anything without the buyer's permission, and even
  // then they can only look.
  claim if succeeds and user.id != buyer_id and user.role < Role.staff.rank() {
    (action is :look | :read_stays) and is_allowed_relative(db, user, buyer_id)
  }

  claim if action is :accept {
    succeeds == (user.id == buyer_id and db.buyers.has(buyer_id))
  }

  claim if action is :look and db.buyers.has(buyer_id) and db.relatives.has((buyer_id, user.id)) {
    succeeds or db.disabled.has(buyer_id)
  }

  standing = standing_of(db, user, buyer_id)
    else fail calls.not_found("These offers aren't being shared with you.")
  if refusal(action, standing) is some(reason) { fail calls.forbidden(reason) }
  standing
}

// For an export that's always about the user's own affairs.
pub fn require_buyer(db: State, user: User) {
  if not db.buyers.has(user.id) { fail calls.forbidden("Only a buyer can do that.") }
}

// The buyer allows this user right now and is able to stop them, and they haven't joined the staff.
pub spec fn is_allowed_relative(db: State, user: User, buyer_id: Str) -> Bool {
  db.buyers.has(buyer_id)
    and db.relatives.has((buyer_id, user.id))
    and not db.disabled.has(buyer_id)
    and user.id != buyer_id
    and user.role < Role.staff.rank()
}

// The ids of the buyers who let this user look.
pub fn shared_with(db: State, user: User) -> List<Text> {
  claim every id in result { is_allowed_relative(db, user, id) }
  claim every id: Text {
    if is_allowed_relative(db, user, id) { result.has(id) }
  }

  keys = db.relatives.all_with_key(it => it.relative, user.id).keys()
  prove every id: Text {
    if db.relatives.has((id, user.id)) { keys.has((id, user.id)) }
  }

  buyer_ids = keys.map(key => copy key.0)
  buyer_ids.filter(id => standing_of(db, user, id) == :relative)
}

// A buyer's offers with their ids, oldest first. Only staff get the drafts.
pub fn offers(db: State, user: User, buyer_id: Str) -> List<(Text, Offer)> {
  claim if succeeds {
    every (id, saved) in result { identical(db.offers.row((buyer_id, id)), some(saved)) }
  }

  claim if succeeds {
    every id: Text {
      if db.offers.row((buyer_id, id)) is some(saved) and saved.letter is not none {
        result.has((id, saved))
      }
    }
  }

  standing = permit(db, user, buyer_id, :look)
  rows = db.offers.all().under(buyer_id).to_list()
  prove every id: Text {
    if db.offers.row((buyer_id, id)) is some(saved) { rows.has(((buyer_id, id), saved)) }
  }

  all_offers = rows.map(((key, saved)) => (copy key.1, copy saved))
  all_offers.filter(((_, saved)) => standing is :staff or saved.letter is not none)
}

pub fn contract(db: State, user: User, buyer_id: Str) -> Contract? {
  _ = permit(db, user, buyer_id, :look)
  db.contracts.get(buyer_id)
}

pub fn permit_preparing(db: State, user: User, buyer_id: Str) {
  _ = permit(db, user, buyer_id, :prepare_offers)
  if db.contracts.has(buyer_id) {
    fail calls.invalid(
      "This buyer has accepted an offer, so their offers can no longer be changed."
    )
  }
}

pub fn offer_to_prepare(db: State, user: User, buyer_id: Str, id: Str) -> Offer {
  permit_preparing(db, user, buyer_id)
  db.offers.get((buyer_id, id)) else fail calls.not_found("That offer has been deleted.")
}

// The only way to look inside a buyer's saved stays, as a claim in main.stet says.
pub fn stays(db: State, user: User, buyer_id: Str) -> List<Stay> {
  claim if succeeds {
    user.id == buyer_id or is_allowed_relative(db, user, buyer_id)
  }

  _ = permit(db, user, buyer_id, :read_stays)
  stored = db.stays.get(buyer_id) else return []
  stored.read(private_rows.read_as(buyer_id)) else panic("stays are saved under their owner's id")
}
