// Where a user can go, for the page's menu.
import server/backend { User }
import ./access
import ./names
import ./roles
import ./state { State }

// A buyer who lets the user look.
pub data Sharer { key id: Text, name: Text }

// `buyer_id` is the user's own id, if they're a buyer.
pub data Places { name: Text, is_staff: Bool, buyer_id: Text?, shared: List<Sharer> }

export query mine(user: User, db: State) -> Places {
  // The menu has just the buyers who allow this user right now, each under their own name.
  claim succeeds and every sharer in result.shared {
    access.is_allowed_relative(db, user, sharer.id)
      and sharer.name == (db.names.row(sharer.id) else "")
  }

  claim succeeds and every id: Text {
    if access.is_allowed_relative(db, user, id) {
      any sharer in result.shared { sharer.id == id }
    }
  }

  Places {
    name: names.current(db, user.id),
    is_staff: roles.is_staff(user.role),
    buyer_id: if db.buyers.has(user.id) { user.id } else { none },
    shared: access.shared_with(db, user).map(id => Sharer { id, name: names.current(db, id) }),
  }
}
