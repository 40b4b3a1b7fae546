// These tests break each rule on purpose. The mutations never do, so nothing else would notice if a
// rule were weakened or removed.

const now = Moment.epoch() + 24h

// Meg is a buyer.
fn village() -> State {
  var db = State {}
  db.names.insert("meg", "Meg")
  db.buyers.insert("meg", buyer())
  db
}

fn buyer() -> Buyer { Buyer { email: "someone@example.com", added_at: now } }

// Returns whether the rules let `user_id` make this edit. Sam is the only member of staff.
fn is_allowed(user_id: Str, before: State, make_edit: fn(edit State)) -> Bool {
  role = if user_id == "sam" { Role.staff } else { Role.member }
  var after = copy before, tx = saved_state.fake_tx(user_id, now, role.rank())
  make_edit(edit after)
  saved_state.run_rules(before, after, edit tx)
  tx.broken_rule is none
}

test "only staff change someone else's name" {
  expect is_allowed(each("meg", "sam"), village(), db => db.names.put("meg", "Peg"))
  expect not is_allowed("rae", village(), db => db.names.put("meg", "Peg"))
}

test "only staff add or remove a buyer" {
  expect is_allowed("sam", village(), db => db.buyers.put("rae", buyer()))
  expect not is_allowed("rae", village(), db => db.buyers.put("rae", buyer()))
}
