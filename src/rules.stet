// What a change may do to the saved data. Each function compares the State before a change with the
// State after it, and `State.rules` holds every change to all of them. One more, on a contract's
// name, is in names.stet.
import server/saved_state { Tx }
import ./roles
import ./state { State }

// ## People

// A buyer gives a name to a relative who has none yet.
pub fn names_are_respected(before: State, after: State, tx: Tx) -> Bool {
  after.names.all_changes(before.names, (id, old_name, _) => {
    old_name is none or id == tx.user_id or roles.is_staff(tx.role)
  })
}

pub fn only_staff_rename_buyers(before: State, after: State, tx: Tx) -> Bool {
  after.names.all_changes(before.names, (id, old_name, _) => {
    old_name is none or not before.buyers.has(id) or (roles.is_staff(tx.role) and id != tx.user_id)
  })
}

pub fn disabled_follows_accounts(before: State, after: State, tx: Tx) -> Bool {
  after.disabled.all_changes(before.disabled, (id, _, row) => {
    (row is not none) == (tx.members.get(id)?.disabled == true)
  })
}

pub fn only_staff_add_buyers(before: State, after: State, tx: Tx) -> Bool {
  after.buyers.all_changes(before.buyers, (_, _, _) => roles.is_staff(tx.role))
}

// A permission also goes when its relative's account does, or when they join the staff.
pub fn only_the_buyer_shares(before: State, after: State, tx: Tx) -> Bool {
  after.relatives.all_changes(before.relatives, (key, _, permission) => {
    (buyer_id, relative_id) = key
    has_left = not after.names.has(relative_id) or is_on_the_staff(tx, relative_id)
    buyer_id == tx.user_id or (permission is none and has_left)
  })
}

// A permission that outlasted this would work again if they were made a member.
pub fn joining_the_staff_ends_permissions(after: State, tx: Tx) -> Bool {
  tx.members.new_roles().all(given => {
    not is_on_the_staff(tx, given.id) or after.relatives.count_by(it => it.relative, given.id) == 0
  })
}

pub fn staff_get_no_permissions(before: State, after: State, tx: Tx) -> Bool {
  after.relatives.all_changes(before.relatives, (key, _, permission) => {
    (_, relative_id) = key
    permission is none or not is_on_the_staff(tx, relative_id)
  })
}

pub fn is_on_the_staff(tx: Tx, id: Str) -> Bool {
  tx.members.get(id) is some(member) and roles.is_staff(member.role)
}

pub fn only_the_buyer_saves_stays(before: State, after: State, tx: Tx) -> Bool {
  after.stays.all_changes(before.stays, (buyer_id, _, _) => buyer_id == tx.user_id)
}

// ## Offers

pub fn only_staff_prepare_offers(before: State, after: State, tx: Tx) -> Bool {
  after.offers.all_changes(before.offers, (key, _, _) => {
    (buyer_id, _) = key
    roles.is_staff(tx.role) and buyer_id != tx.user_id
  })
}

pub fn accepting_settles_offers(before: State, after: State) -> Bool {
  after.offers.all_changes(before.offers, (key, _, _) => {
    (buyer_id, _) = key
    not after.contracts.has(buyer_id)
  })
}

// ## Contracts

pub fn contracts_never_change(before: State, after: State) -> Bool {
  after.contracts.all_old_rows(before.contracts, _ => false)
}

// Nobody is shown a contract whose buyer has gone, so that would be as bad as removing it.
pub fn contracts_keep_their_buyers(before: State, after: State) -> Bool {
  after.buyers.all_changes(before.buyers, (id, _, buyer) => {
    buyer is not none or not after.contracts.has(id)
  })
}

pub fn only_the_buyer_accepts(before: State, after: State, tx: Tx) -> Bool {
  after.contracts.all_changes(before.contracts, (buyer_id, _, _) => buyer_id == tx.user_id)
}

pub fn contracts_copy_open_offers(before: State, after: State, tx: Tx) -> Bool {
  after.contracts.all_changes(before.contracts, (buyer_id, _, new_contract) => {
    new_contract is some(contract)
      and before.offers.get((buyer_id, contract.offer_id)) is some(offer)
      and offer.letter == contract.letter
      and offer.details == contract.details
      and not offer.details.has_expired(tx.now)
  })
}
