// The club's list of breaks, which its captains keep.
import calls
import server/backend { Staff, Tx, User }
import ./ids
import ./state { Spot, State }

pub type SpotDetails = state.SpotDetails

pub data ListedSpot { key id: Text, details: SpotDetails, is_retired: Bool }

// Gives every break, in the order of their names.
export query list(_: User, db: State) -> List<ListedSpot> {
  db.spots.all_by(it => it.name).map(row => {
    spot = row.value()
    ListedSpot { id: row.key(), details: spot.details, is_retired: spot.is_retired }
  })
}

export mutation add(_: Staff, edit db: State, edit tx: Tx, details: SpotDetails) -> Text {
  id = ids.new_id(edit tx)
  check_name_is_free(db, id, details.name)
  db.spots.insert(id, Spot { details })
  id
}

fn check_name_is_free(db: State, id: Str, name: Str) {
  (other_id, other) = db.spots.find(it => it.name, state.name_key(name)) else return
  if other_id == id { return }
  kind = if other.is_retired { "a retired break" } else { "a break" }
  fail calls.invalid("The club already has {kind} called {other.details.name}.", field: "name")
}
