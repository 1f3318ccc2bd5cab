// Starting a street, and listing someone's streets.
import calls
import server/backend { Tx, User }
import ./access
import ./nights
import ./state { State }

pub type PlaceName = state.PlaceName

pub data ListedStreet { key id: Text, name: Text }

export query mine(user: User, db: State) -> List<ListedStreet> {
  access.streets_of(db, user)
    .map(viewer => ListedStreet { id: viewer.street_id, name: viewer.street.name })
}

// Returns the new street's id.
export mutation start(
  user: User,
  edit db: State,
  edit tx: Tx,
  name: PlaceName,
  zone: Text,
) -> Text {
  if not nights.is_zone(zone) {
    fail calls.invalid("Enter a time zone such as America/Chicago.", field: "zone")
  }

  id = tx.new_id()
  db.streets.insert(id, state.Street { name, organizer_id: user.id, zone, invitation: tx.new_id() })
  id
}
