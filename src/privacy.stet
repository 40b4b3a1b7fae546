// Proves that a buyer's saved stays make no difference to what staff and strangers are told.
// Nothing calls this code.
import server/backend { Now, Staff, User }
import server/private_rows { Private }
import ./account
import ./buyers
import ./offers
import ./places
import ./preparing
import ./relatives
import ./roles { Role }
import ./state { State }
import ./stays

// The queries that take a `User` and the saved data. Add a case for each new one.
pub type Query =
  | my_name
  | folder(buyer_id: Text)
  | folder_to_prepare(buyer_id: Text)
  | places
  | relatives
  | stays(buyer_id: Text)

type Reply =
  | name(Text)
  | folder(offers.Folder)
  | places(places.Places)
  | relatives(List<relatives.Relative>)
  | stays(List<stays.Stay>)

fn reply_to(query: Query, user: User, db: State, now: Now) -> Reply {
  match query {
    :my_name => :name(account.my_name(user, db))
    :folder(buyer_id) => :folder(offers.folder(user, db, now, buyer_id))
    :folder_to_prepare(buyer_id) => :folder(preparing.folder(user, db, now, buyer_id))
    :places => :places(places.mine(user, db))
    :relatives => :relatives(relatives.list(user, db))
    :stays(buyer_id) => :stays(stays.list(user, db, buyer_id))
  }
}

// A refusal could give a stay away too, so it's compared like any other reply.
type Outcome<T, E> = replied(T) | refused(E)

fn outcome<T, E>(ask: fn() -> T fails E) -> Outcome<T, E> {
  :replied(ask() catch failure { return :refused(failure) })
}

// Saving, changing or removing a buyer's stays changes no answer and no refusal, except for that
// buyer and, unless the buyer is disabled, for the relatives whom they allow and who aren't staff.
pub fn stays_change_no_reply(
  edit db: State,
  user: User,
  now: Now,
  query: Query,
  buyer_id: Str,
  other_stays: Private<List<state.Stay>>?,
) -> ProofOnly<Bool> fails nothing {
  claim result

  // This doesn't ask access.stet, or a mistake there would change the rule along with the code.
  is_relative = db.relatives.has((buyer_id, user.id)) and user.role <= Role.member.rank()
  if user.id == buyer_id or (is_relative and not db.disabled.has(buyer_id)) {
    return proof_only(true)
  }

  before = outcome(() => reply_to(query, user, db, now))
  if other_stays is some(row) { db.stays.put(buyer_id, row) } else { db.stays.remove(buyer_id) }
  after = outcome(() => reply_to(query, user, db, now))
  proof_only(identical(before, after))
}

// The same for the staff's list of buyers, whoever reads it.
pub fn stays_change_no_listing(
  edit db: State,
  staff: Staff,
  now: Now,
  buyer_id: Str,
  other_stays: Private<List<state.Stay>>?,
) -> ProofOnly<Bool> fails nothing {
  claim result

  before = outcome(() => buyers.list(staff, db, now))
  if other_stays is some(row) { db.stays.put(buyer_id, row) } else { db.stays.remove(buyer_id) }
  after = outcome(() => buyers.list(staff, db, now))
  proof_only(identical(before, after))
}
