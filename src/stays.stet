// The lengths of stay that a buyer saves to come back to, each with its guesses. Those that they
// only try never get here.
import calls
import server/backend { User }
import server/private_rows { Private }
import ../share/terms { Guesses, no_guesses, Year }
import ./access
import ./state { State }

pub type Note = state.Note

const most_stays = 40

pub data Stay { key year: Year, key guesses: Guesses, note: Note }

export query list(user: User, db: State, buyer_id: Text) -> List<Stay> {
  access.stays(db, user, buyer_id)
    .map(saved => Stay { year: saved.year, guesses: saved.guesses, note: saved.note })
}

export mutation save(
  user: User,
  edit db: State,
  year: Year,
  note: Note,
  guesses: Guesses = no_guesses,
) {
  // This is the one call that saves a guess, and it changes no offer or contract.
  claim identical(db.offers, old db.offers) and identical(db.contracts, old db.contracts)

  access.require_buyer(db, user)
  var saved = access.stays(db, user, user.id)
  if saved.any(stay => stay.year == year and stay.guesses == guesses) {
    if guesses == no_guesses { fail calls.invalid("You've already saved that year.") }
    fail calls.invalid("You've already saved that year with those guesses.")
  }

  if saved.size >= most_stays {
    fail calls.invalid("You can save up to {most_stays} stays. Remove one first.")
  }

  saved.push(state.Stay { year, note, guesses })
  saved.sort_by(stay => (stay.year, stay.guesses.value_change, stay.guesses.interest))
  db.stays.put(user.id, Private(user.id, saved))
}

// `guesses` has no default, so a page from before there were any can't remove the wrong stay.
export mutation remove(user: User, edit db: State, year: Year, guesses: Guesses) {
  access.require_buyer(db, user)
  others =
    access.stays(db, user, user.id).filter(stay => stay.year != year or stay.guesses != guesses)
  db.stays.put(user.id, Private(user.id, others))
}
