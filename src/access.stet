// Who may see what. Queries and mutations get their rows from these functions.

import calls
import time { Date }
import server/backend { User }
import server/private_rows
import ../share/take_backs { days_listed }
import ./club_time
import ./sharing { Session }
import ./state { LogEntry, Spot, State, TakeBack }

// The claims say who may see what in these terms, which go by the saved rows and use no index.
pub spec fn saved_session(db: State, id: Str) -> Session? {
  stored = try db.sessions.row(id)
  entry = try stored.read(private_rows.read_as(stored.owner))
  Session { id, author_id: stored.owner, details: entry.details, logged_at: entry.logged_at }
}

pub spec fn has_surfed(db: State, member_id: Str, spot_id: Str) -> Bool {
  any id: Text {
    saved_session(db, id) is some(own)
      and own.author_id == member_id
      and own.details.spot_id == spot_id
  }
}

pub spec fn has_surfed_lately(db: State, member_id: Str, spot_id: Str, now: Moment) -> Bool {
  any id: Text {
    saved_session(db, id) is some(own)
      and own.author_id == member_id
      and own.details.spot_id == spot_id
      and sharing.is_in_past_year(own.details.date, club_time.at(db.region, now).date)
  }
}

pub spec fn may_see(db: State, member_id: Str, session: Session, now: Moment) -> Bool {
  saved_session(db, session.id) == session
    and (session.author_id == member_id
      or has_surfed_lately(db, member_id, session.details.spot_id, now))
}

// It's from the last 30 days, and the break is open to the reader but not to whoever took it back.
pub spec fn may_see_take_back(
  db: State,
  reader_id: Str,
  spot_id: Str,
  taken: TakeBack,
  now: Moment,
) -> Bool {
  db.taken_back_on(spot_id, taken.member_id) == taken.date
    and time.days_between(taken.date, club_time.at(db.region, now).date) < 30
    and has_surfed_lately(db, reader_id, spot_id, now)
    and not has_surfed_lately(db, taken.member_id, spot_id, now)
}

// Every member may see every break, though not what's been logged there.
pub fn spot(db: State, id: Str) -> Spot {
  db.spots.get(id) else fail calls.not_found("That break isn't on the club's list.")
}

// Someone else's session is refused just as a missing one is, so that nobody can tell it's there.
pub fn own_entry(db: State, member_id: Str, id: Str) -> LogEntry {
  claim if succeeds { db.sessions.row(id)?.owner == member_id }
  claim succeeds == (saved_session(db, id)?.author_id == member_id)
  claim if succeeds {
    saved_session(db, id) is some(saved)
      and saved.details == result.details
      and saved.logged_at == result.logged_at
  }

  if db.sessions.get(id) is some(stored)
      and stored.read(private_rows.read_as(member_id)) is some(entry) {
    return entry
  }

  fail calls.not_found("That session isn't in your logbook. It may have been deleted.")
}

// Whether a break is open to a member, by their sessions other than the one called `without`.
pub fn is_open_to(
  db: State,
  member_id: Str,
  spot_id: Str,
  today: Date,
  without: Str? = none,
) -> Bool {
  claim result == any id: Text {
    id != without and saved_session(db, id) is some(own) and own.opens(spot_id, member_id, today)
  }

  ids = db.sessions.all_with_key(it => it.author_and_spot, (member_id, spot_id)).keys()
  prove every id: Text {
    ids.has(id)
      == (saved_session(db, id) is some(own)
        and own.author_id == member_id
        and own.details.spot_id == spot_id)
  }

  ids.any(id => {
    id != without
      and db.sessions.get(id) is some(stored)
      and stored.read(private_rows.read_as(member_id)) is some(entry)
      and sharing.is_in_past_year(entry.details.date, today)
  })
}

// Returns the sessions at a break that `user` may see. It's the only way to another member's.
pub fn sessions_at(db: State, user: User, spot_id: Str, now: Moment) -> List<Session> {
  // It gives all that they may see there, just as it was saved, and nothing else or twice.
  claim every session in result {
    session.details.spot_id == spot_id and may_see(db, user.id, session, now)
  }

  claim every session: Session {
    if session.details.spot_id == spot_id and may_see(db, user.id, session, now) {
      result.has(session)
    }
  }

  claim result.all_distinct(it => it.id)
  claim result.strictly_sorted((one, next) => one.id < next.id)

  // Whoever is given someone else's session has a recent one of their own at that same break.
  claim every session in result {
    session.author_id == user.id or any own in result {
      own.author_id == user.id
        and own.details.spot_id == session.details.spot_id
        and sharing.is_in_past_year(own.details.date, club_time.at(db.region, now).date)
    }
  }

  sharing.visible(all_sessions_at(db, spot_id), spot_id, user.id, club_time.at(db.region, now).date)
}

fn all_sessions_at(db: State, spot_id: Str) -> List<Session> {
  claim every session in result { saved_session(db, session.id) == session }
  claim every id: Text {
    if saved_session(db, id) is some(session) and session.details.spot_id == spot_id {
      result.has(session)
    }
  }

  claim result.strictly_sorted((one, next) => one.id < next.id)

  sessions = db.sessions.all_with_key(it => it.spot, spot_id).map(row => {
    stored = row.value()
    entry =
      stored.read(private_rows.read_as(stored.owner)) else panic("an owner can read their row")
    Session {
      id: row.key(),
      author_id: stored.owner,
      details: entry.details,
      logged_at: entry.logged_at,
    }
  })

  prove every id: Text {
    if db.sessions.rows_with(it => it.spot, spot_id).get(id) is not none {
      any session in sessions { session.id == id }
    }
  }

  sessions
}

// Returns the take-backs at a break that `user` may see. It's the only way to any.
pub fn take_backs_at(db: State, user: User, spot_id: Str, now: Moment) -> List<TakeBack> {
  claim every taken: TakeBack {
    result.has(taken) == may_see_take_back(db, user.id, spot_id, taken, now)
  }

  claim result.strictly_sorted((one, next) => one.member_id < next.member_id)

  today = club_time.at(db.region, now).date
  if not is_open_to(db, user.id, spot_id, today) { return [] }
  db.all_take_backs_at(spot_id).filter(taken => {
    time.days_between(taken.date, today) < days_listed
      and not is_open_to(db, taken.member_id, spot_id, today)
  })
}

pub fn own_sessions(db: State, user: User) -> List<Session> {
  // It gives all of the member's sessions, just as they were saved, and nobody else's.
  claim succeeds and every session in result {
    session.author_id == user.id and saved_session(db, session.id) == session
  }

  claim succeeds and every id: Text {
    if saved_session(db, id) is some(session) and session.author_id == user.id {
      result.has(session)
    }
  }

  db.sessions.all_by(it => it.start).under(user.id).keys().map(id => {
    entry = own_entry(db, user.id, id)
    Session { id, author_id: user.id, details: entry.details, logged_at: entry.logged_at }
  })
}
