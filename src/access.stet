// Who may see what. Queries and mutations get their rows from these functions.

import calls
import server/backend { User }
import server/private_rows
import ./club_time
import ./sharing { Session }
import ./state { LogEntry, Spot, State }

// Every member may see every break, though not what's been logged there.
pub fn spot(db: State, id: Str) -> Spot {
  db.spots.get(id) else fail calls.not_found("That break isn't on the club's list.")
}

// Someone else's session is refused just as a missing one is, so that nobody can tell it's there.
pub fn own_entry(db: State, member_id: Str, id: Str) -> LogEntry {
  claim if succeeds { db.sessions.row(id)?.owner == member_id }

  if db.sessions.get(id) is some(stored)
      and stored.read(private_rows.read_as(member_id)) is some(entry) {
    return entry
  }

  fail calls.not_found("That session isn't in your logbook. It may have been deleted.")
}

// Returns the sessions at a break that `user` may see. It's the only way to another member's.
pub fn sessions_at(db: State, user: User, spot_id: Str, now: Moment) -> List<Session> {
  // Whoever is given someone else's session has a recent one of their own at that same break.
  claim every session in result {
    session.author_id == user.id or any own in result {
      own.author_id == user.id
        and own.details.spot_id == session.details.spot_id
        and sharing.is_in_past_year(own.details.date, club_time.at(db.region, now).date)
    }
  }

  sessions = db.sessions.all_with_key(it => it.spot, spot_id).map(row => {
    stored = row.value()
    entry =
      stored.read(private_rows.read_as(stored.owner)) else panic("an owner can read their row")
    Session {
      id: row.key(),
      author_id: stored.owner,
      details: entry.details,
      logged_at: entry.logged_at,
    }
  })

  sharing.visible(sessions, spot_id, user.id, club_time.at(db.region, now).date)
}

pub fn own_sessions(db: State, user: User) -> List<Session> {
  db.sessions.all_by(it => it.start).under(user.id).keys().map(id => {
    entry = own_entry(db, user.id, id)
    Session { id, author_id: user.id, details: entry.details, logged_at: entry.logged_at }
  })
}
