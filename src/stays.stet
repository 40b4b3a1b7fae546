// The lengths of stay that a buyer saves to come back to. Those that they only try never get here.
import calls
import server/backend { User }
import server/private_rows { Private }
import ../share/terms { Year }
import ./access
import ./state { State }

pub type Note = state.Note

pub data Stay { key year: Year, note: Note }

export query list(user: User, db: State, buyer_id: Text) -> List<Stay> {
  access.stays(db, user, buyer_id).map(saved => Stay { year: saved.year, note: saved.note })
}

export mutation save(user: User, edit db: State, year: Year, note: Note) {
  access.require_buyer(db, user)
  var saved = access.stays(db, user, user.id)
  if saved.any(stay => stay.year == year) { fail calls.invalid("You've already saved that year.") }

  saved.push(state.Stay { year, note })
  saved.sort_by(stay => stay.year)
  db.stays.put(user.id, Private(user.id, saved))
}

export mutation remove(user: User, edit db: State, year: Year) {
  access.require_buyer(db, user)
  others = access.stays(db, user, user.id).filter(stay => stay.year != year)
  db.stays.put(user.id, Private(user.id, others))
}
