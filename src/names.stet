// People's names, and the name that each contract was accepted under. Nothing else writes either.
//
// "Accepted by" must never change, but a saved contract has no name in it, and the ones that
// earlier releases saved can't be given one: no change may edit a contract, and an upgrade sees
// only the row that it converts. So a contract goes by its buyer's name in `db.names` until that
// first changes. `set` then puts the old name aside in `db.contract_names`, where it stays for
// good.
import ./state { State, UserName }

pub fn current(db: State, user_id: Str) -> Text { db.names.get(user_id) else "" }

pub fn on_contract(db: State, buyer_id: Str) -> Text {
  db.contract_names.get(buyer_id) else current(db, buyer_id)
}

pub fn set(edit db: State, user_id: Str, name: UserName) {
  if db.contracts.has(user_id) and not db.contract_names.has(user_id) {
    db.contract_names.insert(user_id, db.names.get(user_id) else panic("a buyer has a name"))
  }

  db.names.put(user_id, name)
}

// Names an account that has just been made.
pub fn add(edit db: State, user_id: Str, name: UserName) {
  // This can't happen, but the prover doesn't know that the id is new, and needs it ruled out for
  // `contracts_keep_their_names`.
  if db.contracts.has(user_id) { panic("someone new has no contract") }
  db.names.insert(user_id, name)
}

// Forgets someone whose invitation has been deleted.
pub fn remove(edit db: State, user_id: Str) { db.names.remove(user_id) }

// ## What the code above is held to

// One of `State.rules`. A buyer who has a contract is only renamed once the name that they accepted
// under has been set aside, and that is never changed.
pub fn contracts_keep_their_names(before: State, after: State) -> Bool {
  is_set_aside = after.names.all_changes(before.names, (id, _, name) => {
    not after.contracts.has(id) or (name is not none and after.contract_names.has(id))
  })

  is_as_accepted = after.contract_names.all_changes(before.contract_names, (id, earlier, name) => {
    earlier is none and before.contracts.has(id) and name == before.names.get(id)
  })

  is_set_aside and is_as_accepted
}

// For the claims on the queries that show a contract.
pub spec fn is_accepted_under(db: State, buyer_id: Str, name: Str) -> Bool {
  name == (db.contract_names.row(buyer_id) else db.names.row(buyer_id) else "")
}
