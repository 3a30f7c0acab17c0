// The club's list of breaks, which its captains keep.
import calls { Edit, Seen }
import server/backend { Staff, Tx, User }
import ./access
import ./ids
import ./names { name_key }
import ./state { Spot, State }

pub type SpotDetails = state.SpotDetails

pub data ListedSpot { key id: Text, details: SpotDetails, is_retired: Bool }

pub fn listed(id: Str, spot: Spot) -> ListedSpot {
  ListedSpot { id, details: spot.details, is_retired: spot.is_retired }
}

pub fn by_name(db: State) -> List<ListedSpot> {
  // It has each saved break once.
  claim every spot in result {
    db.spots.row(spot.id) == Spot { details: spot.details, is_retired: spot.is_retired }
  }

  claim every id: Text {
    db.spots.row(id) is none or any spot in result { spot.id == id }
  }

  claim result.all_distinct(it => it.id)

  // The index of names has this order too, but the store doesn't promise a proof that a walk of an
  // index gives each row just once.
  var all = db.spots.all().to_list().map(((id, spot)) => listed(id, spot))
  all.sort_by(spot => name_key(spot.details.name))
  all
}

export query list(_: User, db: State) -> List<ListedSpot> { by_name(db) }

// This has the same breaks as `list`, but turns members away from the captains' screen.
export query to_manage(_: Staff, db: State) -> List<ListedSpot> { by_name(db) }

export mutation add(_: Staff, edit db: State, edit tx: Tx, details: SpotDetails) -> Text {
  check_new_name(db, details.name)
  id = ids.new_id(edit tx)
  db.spots.insert(id, Spot { details })
  id
}

export mutation update(
  _: Staff,
  edit db: State,
  id: Text,
  change: Edit<SpotDetails>,
) -> SpotDetails {
  saved = access.spot(db, id)
  details = change.over(saved.details)
  if name_key(details.name) != name_key(saved.details.name) { check_new_name(db, details.name) }

  db.spots.put(id, Spot { ..saved, details })
  details
}

export mutation set_retired(_: Staff, edit db: State, seen: Seen<ListedSpot>, is_retired: Bool) {
  id = seen.value.id
  saved = access.spot(db, id)
  seen.check_unchanged(listed(id, saved))
  db.spots.put(id, Spot { ..saved, is_retired })
}

fn check_new_name(db: State, name: Str) {
  key = name_key(name)
  if key.is_empty() { fail calls.invalid("Enter a name.", field: "name") }
  others = db.spots.all_with_key(it => it.name, key).values()
  other = others.first() else return
  kind = if other.is_retired { "a retired break" } else { "a break" }
  fail calls.invalid("The club already has {kind} called {other.details.name}.", field: "name")
}
