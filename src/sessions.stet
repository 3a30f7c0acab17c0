// Logging a session, and correcting or deleting one.
import calls { Edit, Seen }
import time { Date }
import server/backend { Now, Tx, User }
import server/private_rows { Private }
import ../share/take_backs { days_listed, would_close }
import ./access
import ./club_time
import ./ids
import ./sharing { Session }
import ./state { LogEntry, State }

pub type SessionDetails = state.SessionDetails

pub data OwnSession { id: Text, details: SessionDetails }

export query own(user: User, db: State, id: Text) -> OwnSession {
  claim succeeds == (access.saved_session(db, id)?.author_id == user.id)
  claim if succeeds { access.saved_session(db, id)?.details == result.details }

  OwnSession { id, details: access.own_entry(db, user.id, id).details }
}

export mutation log(edit db: State, edit tx: Tx, details: SessionDetails) -> Text {
  // It saves just what was sent, and leaves every other session alone.
  claim if succeeds {
    access.saved_session(db, result)
        == Session { id: result, author_id: tx.user_id, details, logged_at: tx.now }
      and db.sessions.differs_only_at(old db.sessions, result)
      and access.saved_session(old db, result) is none
  }

  claim if succeeds { start_is_free(old db, tx.user_id, result, details) }

  id = ids.new_id(edit tx)
  check_spot_is_in_use(db, details.spot_id)
  check_start(db, tx, id, details)
  db.sessions.insert(id, Private(tx.user_id, LogEntry { details, logged_at: tx.now }))
  id
}

// The page sets `must_stay_open`, here and in `delete`, until the member has been warned. So
// they're warned even if their other sessions have changed, or a year has run out, since it was
// drawn.
export mutation update(
  edit db: State,
  edit tx: Tx,
  id: Text,
  change: Edit<SessionDetails>,
  must_stay_open: Bool = false,
) -> SessionDetails {
  // A correction doesn't make a session newer, or it would jump ahead in a tie.
  claim if succeeds {
    access.saved_session(old db, id) is some(was)
      and access.saved_session(db, id) == Session { ..was, details: result }
      and db.sessions.differs_only_at(old db.sessions, id)
  }

  claim if succeeds and access.saved_session(old db, id)?.details.start() != result.start() {
    start_is_free(old db, tx.user_id, id, result)
  }

  // From the day of that session on, a retired break is only open when it would have been anyway.
  claim if succeeds and access.saved_session(old db, id) is some(was) {
    every spot_id: Text, later: Moment {
      if db.spots.row(spot_id)?.is_retired == true
          and club_time.at(db.region, later).date >= was.details.date
          and access.has_surfed_lately(db, tx.user_id, spot_id, later) {
        access.has_surfed_lately(old db, tx.user_id, spot_id, later)
      }
    }
  }

  claim if succeeds { records_just_what_closed(old db, db, tx.user_id, tx.now) }
  claim if succeeds and must_stay_open { closes_nothing(old db, db, tx.user_id, tx.now) }

  saved = access.own_entry(db, tx.user_id, id)
  details = change.over(saved.details)
  if details.spot_id != saved.details.spot_id { check_spot_is_in_use(db, details.spot_id) }
  if details.date > saved.details.date { check_date_may_be_later(db, details.spot_id) }
  if details.start() != saved.details.start() { check_start(db, tx, id, details) }
  db.sessions.put(id, Private(tx.user_id, LogEntry { ..saved, details }))
  record_if_closed(edit db, tx, saved.details, must_stay_open)
  details
}

export mutation delete(
  edit db: State,
  edit tx: Tx,
  seen: Seen<OwnSession>,
  must_stay_open: Bool = false,
) {
  claim if succeeds {
    access.saved_session(db, seen.value.id) is none
      and db.sessions.differs_only_at(old db.sessions, seen.value.id)
  }

  claim if succeeds { records_just_what_closed(old db, db, tx.user_id, tx.now) }
  claim if succeeds and must_stay_open { closes_nothing(old db, db, tx.user_id, tx.now) }

  id = seen.value.id
  saved = access.own_entry(db, tx.user_id, id)
  seen.check_unchanged(OwnSession { id, details: saved.details })
  db.sessions.remove(id)
  record_if_closed(edit db, tx, saved.details, must_stay_open)
}

// Each break that has just closed to the member has their take-back, dated today unless it had a
// later one. Nobody is recorded for anything else.
spec fn records_just_what_closed(before: State, after: State, member_id: Str, now: Moment) -> Bool {
  today = club_time.at(before.region, now).date
  every spot_id: Text, anyone: Text {
    has_closed = anyone == member_id
      and access.has_surfed_lately(before, member_id, spot_id, now)
      and not access.has_surfed_lately(after, member_id, spot_id, now)
    earlier = before.taken_back_on(spot_id, anyone)
    after.taken_back_on(spot_id, anyone)
      == if has_closed { some(max(earlier else today, today)) } else { earlier }
  }
}

spec fn closes_nothing(before: State, after: State, member_id: Str, now: Moment) -> Bool {
  every spot_id: Text {
    if access.has_surfed_lately(before, member_id, spot_id, now) {
      access.has_surfed_lately(after, member_id, spot_id, now)
    }
  }
}

// Call this once the session that `was` describes has been corrected or deleted.
fn record_if_closed(edit db: State, tx: Tx, was: SessionDetails, must_stay_open: Bool) {
  today = club_time.at(db.region, tx.now).date
  if not sharing.is_in_past_year(was.date, today) { return }
  if access.is_open_to(db, tx.user_id, was.spot_id, today) { return }
  if must_stay_open {
    fail calls.invalid(warning(db, was.spot_id)).with_code(would_close)
  }

  db.record_take_back(was.spot_id, tx.user_id, today)
}

// Gives none if deleting the session wouldn't close its break.
export query warning_before_delete(user: User, db: State, now: Now, id: Text) -> Text? {
  claim if succeeds { access.saved_session(db, id)?.author_id == user.id }
  claim if succeeds and access.saved_session(db, id) is some(session) {
    (result is not none) == is_only_way_in(db, session, club_time.at(db.region, now).date)
  }

  details = access.own_entry(db, user.id, id).details
  today = club_time.at(db.region, now).date
  if not sharing.is_in_past_year(details.date, today) { return none }
  if access.is_open_to(db, user.id, details.spot_id, today, without: id) { return none }
  warning(db, details.spot_id)
}

// Whether this session keeps its break open to its author, and no other does.
spec fn is_only_way_in(db: State, session: Session, today: Date) -> Bool {
  every id: Text {
    opens = access.saved_session(db, id) is some(other)
      and other.opens(session.details.spot_id, session.author_id, today)
    opens == (id == session.id)
  }
}

fn warning(db: State, spot_id: Str) -> Text {
  name = access.spot(db, spot_id).details.name
  "{name} will close to you, and its contributors will see your name there for {days_listed} days."
}

// Whether none of the member's other sessions has this start, so that a surf isn't counted twice.
spec fn start_is_free(db: State, member_id: Str, id: Str, details: SessionDetails) -> Bool {
  every other_id: Text {
    if other_id != id
        and access.saved_session(db, other_id) is some(other)
        and other.author_id == member_id {
      other.details.start() != details.start()
    }
  }
}

fn check_spot_is_in_use(db: State, spot_id: Str) {
  spot = access.spot(db, spot_id)
  if spot.is_retired {
    fail calls.invalid(
      "{spot.details.name} has been retired, so it takes no new sessions.",
      field: "spot_id",
    )
  }
}

// A later date would keep the break open for longer, just as a new session would.
fn check_date_may_be_later(db: State, spot_id: Str) {
  spot = access.spot(db, spot_id)
  if spot.is_retired {
    fail calls.invalid(
      "{spot.details.name} has been retired, so a session there can't be given a later date.",
      field: "date",
    )
  }
}

fn check_start(db: State, tx: Tx, id: Str, details: SessionDetails) {
  claim if succeeds { start_is_free(db, tx.user_id, id, details) }

  now = club_time.at(db.region, tx.now)
  if details.date > now.date {
    fail calls.invalid("That day hasn't come yet. Log it after your surf.", field: "date")
  }

  if details.start() > (now.date, now.time) {
    fail calls.invalid("That's later than it is at the club now.", field: "time")
  }

  same_start = db.sessions.find(it => it.start, state.start_key(tx.user_id, details))
  prove every other_id: Text {
    if access.saved_session(db, other_id) is some(other)
        and other.author_id == tx.user_id
        and other.details.start() == details.start() {
      db.sessions.rows_with(it => it.start, state.start_key(tx.user_id, details)).get(other_id)
        is not none
    }
  }

  if same_start is some((other_id, _)) and other_id != id {
    fail calls.invalid("You've already logged a session that started then.", field: "time")
  }
}
