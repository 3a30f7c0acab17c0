// Who may see what. Queries and mutations get their rows from these functions.

import calls
import server/private_rows
import ./state { LogEntry, Spot, State }

// Every member may see every break, though not what's been logged there.
pub fn spot(db: State, id: Str) -> Spot {
  db.spots.get(id) else fail calls.not_found("That break isn't on the club's list.")
}

// Someone else's session is refused just as a missing one is, so that nobody can tell it's there.
pub fn own_entry(db: State, member_id: Str, id: Str) -> LogEntry {
  claim if succeeds { db.sessions.row(id)?.owner == member_id }

  if db.sessions.get(id) is some(stored)
      and stored.read(private_rows.read_as(member_id)) is some(entry) {
    return entry
  }

  fail calls.not_found("That session isn't in your logbook. It may have been deleted.")
}
