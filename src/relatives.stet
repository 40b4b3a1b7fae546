// How a buyer lets a relative look, and stops them again.
import calls
import server/backend { After, Tx, User }
import server/members
import server/rate
import ./access
import ./account { UserName }
import ./account_mail
import ./customers
import ./links
import ./names
import ./notices
import ./state { State }

const most_relatives = 8

// Each invitation sends mail, and may add an account. This is enough to mistype every relative's
// address, mend it, and then remind them.
const daily_invitations = rate.Rate { name: "invitations", n: 30, per: 24h }

pub data Relative { key id: Text, name: Text, email: Text, since: Moment }

export query list(user: User, db: State) -> List<Relative> {
  access.require_buyer(db, user)
  db.relatives.all().under(user.id).map(row => {
    state.Relative { name, email, since } = row.value()
    Relative { id: row.key().1, name, email, since }
  })
}

// A relative who has no password yet is sent a new link, unless that would end someone else's.
export mutation invite(user: User, name: UserName, email: Text) -> After<Invitation, ()> {
  account_mail.check_can_send()
  if not rate.spend(daily_invitations, user.id, 1) {
    fail calls.invalid("That's a lot of invitations for one day. Please try again tomorrow.")
  }

  After(Invitation { name, email })
}

data Invitation { name: UserName, email: Text }

Invitation is backend.Change {
  fn save(self, user: User, edit db: State, edit tx: Tx) {
    access.require_buyer(db, user)
    member = match customers.find(tx, @email) {
      some(known) if not known.invited or links.has_one_from_another(db, tx, known.id) => known
      else => links.send(edit db, edit tx, @email, members.allowed_by_app())
    }

    if member.id == user.id {
      fail calls.invalid("That's your own address.", field: "email")
    }

    key: state.RelativeKey = (user.id, member.id)
    if not db.relatives.has(key) and db.relatives.count_under(user.id) >= most_relatives {
      fail calls.invalid("Up to {most_relatives} people can look. Stop sharing with one first.")
    }

    since = db.relatives.get(key)?.since else tx.now
    db.relatives.put(key, state.Relative { name: @name, email: member.name, since })
    if not db.names.has(member.id) { names.set(edit db, member.id, @name) }
    notices.relative_invited(edit tx, names.current(db, user.id), member.name)
  }
}

export mutation stop_sharing(user: User, edit db: State, relative_id: Text) {
  // A buyer can always stop a relative, and that stops nobody else.
  claim succeeds == db.buyers.has(user.id)
  claim if succeeds { not db.relatives.has((user.id, relative_id)) }
  claim every key: state.RelativeKey {
    key == (user.id, relative_id) or identical(db.relatives.row(key), old db.relatives.row(key))
  }

  access.require_buyer(db, user)
  db.relatives.remove((user.id, relative_id))
}
