// Who may see what. Queries and mutations get their rows from these functions.

import calls
import ./state { Spot, State }

// Every member may see every break, though not what's been logged there.
pub fn spot(db: State, id: Str) -> Spot {
  db.spots.get(id) else fail calls.not_found("That break isn't on the club's list.")
}
