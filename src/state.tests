// These tests break each rule on purpose. The mutations never do, so nothing else would notice if a
// rule were weakened or removed.
import ../share/terms { classic, gradual }
import ./startup

const now = Moment.epoch() + 24h
const details = Details { title: "Classic", home: "Villa 12", terms: classic }
const other_details = Details { ..details, terms: gradual }
const draft = Offer { details, changed_at: now }
const contract = Contract { offer_id: "sent", letter: :a, details, accepted_at: now }

// Meg is a buyer, and has been sent one offer.
fn village() -> State {
  var db = State {}
  db.names.insert("meg", "Meg")
  db.buyers.insert("meg", buyer())
  db.offers.insert(("meg", "sent"), Offer { ..draft, letter: :a })
  db
}

fn after_accepting() -> State {
  var db = village()
  db.contracts.insert("meg", contract)
  db
}

fn buyer() -> Buyer { Buyer { email: "someone@example.com", added_at: now } }

// Returns whether the rules let `user_id` make this edit. Sam is the only member of staff.
fn is_allowed(user_id: Str, before: State, make_edit: fn(edit State)) -> Bool {
  role = if user_id == "sam" { Role.staff } else { Role.member }
  var after = copy before, tx = saved_state.fake_tx(user_id, now, role.rank())
  make_edit(edit after)
  passes(before, after, edit tx)
}

fn passes(before: State, after: State, edit tx: saved_state.Tx) -> Bool {
  saved_state.run_rules(before, after, edit tx)
  tx.broken_rule is none
}

test "only staff change someone else's name" {
  var before = village()
  before.names.insert("oz", "Oz")
  expect is_allowed(each("oz", "sam"), before, db => db.names.put("oz", "Ozzie"))
  expect not is_allowed("rae", before, db => db.names.put("oz", "Ozzie"))
}

test "only staff change a buyer's name, and never their own" {
  expect is_allowed("sam", village(), db => db.names.put("meg", "Peg"))
  expect not is_allowed(each("meg", "rae", ""), village(), db => db.names.put("meg", "Peg"))

  var before = village()
  before.names.insert("sam", "Sam")
  before.buyers.insert("sam", buyer())
  expect not is_allowed("sam", before, db => db.names.put("sam", "Samuel"))
}

test "someone is only listed as disabled, or taken off that list, as their account says" {
  expect not is_allowed("sam", village(), db => db.disabled.put("meg", ()))

  var before = village(), tx = saved_state.fake_tx("sam", now, Role.staff.rank())
  id = members.add_account(edit tx, "oz@example.com", members.no_password(), database).id
  members.disable(edit tx, id, members.allowed_by_app(), database)
  var after = copy before
  after.disabled.put(id, ())
  expect passes(before, after, edit tx)
  expect not passes(after, before, edit tx)
}

test "only staff add or remove a buyer" {
  expect is_allowed("sam", village(), db => db.buyers.put("rae", buyer()))
  expect not is_allowed("rae", village(), db => db.buyers.put("rae", buyer()))
  expect is_allowed("sam", village(), db => db.buyers.remove("meg"))
  expect not is_allowed(each("meg", "rae"), village(), db => db.buyers.remove("meg"))
}

test "only staff prepare offers, and never for themselves" {
  expect is_allowed("sam", village(), db => db.offers.put(("meg", each("sent", "new")), draft))
  expect not is_allowed("sam", village(), db => db.offers.put(("sam", "new"), draft))
  expect not is_allowed("meg", village(), db => db.offers.put(("meg", "sent"), draft))
  expect not is_allowed("rae", village(), db => db.offers.remove(("meg", "sent")))
}

test "a buyer's offers don't change once they've accepted one" {
  key: OfferKey = ("meg", each("sent", "new"))
  expect not is_allowed("sam", after_accepting(), db => db.offers.put(key, draft))
}

test "an accepted offer keeps its terms forever" {
  expect not is_allowed(each("meg", "sam", ""), after_accepting(), db => db.contracts.remove("meg"))

  // Every other rule would let Meg swap her contract for a second open offer.
  var before = after_accepting()
  before.offers.insert(("meg", "other"), Offer { ..draft, details: other_details, letter: :b })
  swapped = Contract { ..contract, offer_id: "other", letter: :b, details: other_details }
  expect not is_allowed("meg", before, db => db.contracts.put("meg", swapped))
}

test "a buyer who has a contract is never removed" {
  expect not is_allowed("sam", after_accepting(), db => db.buyers.remove("meg"))
}

test "a contract keeps the name of who accepted it" {
  user_id = each("meg", "sam")
  expect not is_allowed(user_id, after_accepting(), db => db.names.put("meg", "Former resident"))
  expect not is_allowed(user_id, after_accepting(), db => db.names.remove("meg"))
  expect not is_allowed("meg", village(), db => {
    db.contracts.put("meg", contract)
    db.names.put("meg", "Peg")
  })
}

test "a buyer who has a contract can be renamed again and again, and it keeps the first name" {
  var db = after_accepting()
  new_names: List<UserName> = ["Peg", "Meg", "Margaret"]
  for name in new_names {
    expect is_allowed("sam", db, after => names.set(edit after, "meg", name))
    names.set(edit db, "meg", name)
    expect names.current(db, "meg") == name and names.on_contract(db, "meg") == "Meg"
  }
}

test "only a contract's own name is set aside, and it's never changed or removed" {
  expect not is_allowed("sam", village(), db => db.contract_names.put("meg", "Meg"))
  expect not is_allowed("sam", after_accepting(), db => db.contract_names.put("meg", "Peg"))

  var renamed = after_accepting()
  names.set(edit renamed, "meg", "Peg")
  expect not is_allowed("sam", renamed, db => db.contract_names.put("meg", "Peg"))
  expect not is_allowed("sam", renamed, db => db.contract_names.remove("meg"))
  expect not is_allowed("sam", renamed, db => db.names.remove("meg"))
}

test "only the buyer can accept" {
  expect is_allowed("meg", village(), db => db.contracts.put("meg", contract))
  expect not is_allowed(each("rae", "sam", ""), village(), db => db.contracts.put("meg", contract))
}

test "a contract has the terms of an offer that was open" {
  altered = Contract { ..contract, details: other_details }
  expect not is_allowed("meg", village(), db => db.contracts.put("meg", altered))
  mislettered = Contract { ..contract, letter: :b }
  expect not is_allowed("meg", village(), db => db.contracts.put("meg", mislettered))

  var before = village()
  before.offers.put(("meg", "sent"), draft)
  expect not is_allowed("meg", before, db => db.contracts.put("meg", contract))

  expired = Details { ..details, closes_at: now }
  before.offers.put(("meg", "sent"), Offer { ..draft, details: expired, letter: :a })
  too_late = Contract { ..contract, details: expired }
  expect not is_allowed("meg", before, db => db.contracts.put("meg", too_late))
}

test "only the buyer decides who can look" {
  rae = Relative { name: "Rae", email: "rae@example.com", since: now }
  expect is_allowed("meg", village(), db => db.relatives.put(("meg", "rae"), rae))
  expect not is_allowed(each("rae", "sam"), village(), db => db.relatives.put(("meg", "rae"), rae))

  var shared = village()
  shared.names.insert("rae", "Rae")
  shared.relatives.insert(("meg", "rae"), rae)
  expect is_allowed("meg", shared, db => db.relatives.remove(("meg", "rae")))
  expect not is_allowed("sam", shared, db => db.relatives.remove(("meg", "rae")))
}

// Meg allows someone, who is given this role in the transaction that's returned.
fn relative_made(role: Role, by_whom: Str) -> (State, saved_state.Tx, Text) {
  var db = village(), tx = saved_state.fake_tx(by_whom, now)
  id = members.add_account(edit tx, "kit@example.com", members.no_password(), database).id
  members.set_role(edit tx, id, role.rank(), members.allowed_by_app(), database)
  db.names.insert(id, "Kit")
  db.relatives.insert(("meg", id), Relative { name: "Kit", email: "kit@example.com", since: now })
  (db, tx, id)
}

test "a new role ends a relative's permissions just if it's on the staff" {
  role = each(Role.all)
  var (allowed, tx, id) = relative_made(role, "sam")
  var ended = copy allowed
  ended.relatives.remove(("meg", id))
  expect rules.joining_the_staff_ends_permissions(allowed, tx) == (role is :member)
  expect passes(allowed, ended, edit tx) == (role is not :member)
}

test "nobody on the staff is given a permission" {
  role = each(Role.all)
  (allowed, tx, _) = relative_made(role, "meg")
  expect rules.staff_get_no_permissions(village(), allowed, tx) == (role is :member)
}

// The rules keep a scene from saving such rows, so src/upgrade.tests can't try this.
test "a start ends the permissions of relatives who were already on the staff, and no others" {
  role = each(Role.all)
  var (db, tx, id) = relative_made(role, "")
  startup.follow_accounts(edit db, tx)
  expect db.relatives.has(("meg", id)) == (role is :member)
}

test "only the buyer changes their saved stays" {
  stays: List<Stay> = [Stay { year: 6, note: "" }]
  expect is_allowed("meg", village(), db => db.stays.put("meg", Private("meg", stays)))
  expect not is_allowed(
    each("rae", "sam"),
    village(),
    db => db.stays.put("meg", Private("meg", stays)),
  )
}
