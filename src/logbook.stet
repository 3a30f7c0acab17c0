// Lists of sessions, as the page shows them.
import fields
import text_search
import time
import extra/data_table { Query, ServerPage }
import server/backend { Now, User }
import ../share/conditions { Conditions, Rating }
import ../share/scores { Score }
import ./access
import ./account
import ./matching
import ./sharing { Session }
import ./spots
import ./state { State }

pub data ShownSession {
  key id: Text,
  spot_id: Text,
  spot_name: Text,
  author: Text,
  is_mine: Bool,
  date: time.Date,
  time: time.TimeOfDay,
  conditions: Conditions,
  rating: Rating,
  note: Text,
}

pub ShownSession is fields.Fields

// A member's logbook says where each session was, and a break's table says whose it was.
pub type Subject = spot | author

// Whether it has the session's own details, with the names of its break and its author.
pub spec fn ShownSession.shows(self, session: Session, db: State, member_id: Str) -> Bool {
  details = session.details
  @id == session.id
    and @spot_id == details.spot_id
    and db.spots.row(details.spot_id)?.details.name == @spot_name
    and @author == (db.names.row(session.author_id) else "")
    and @is_mine == (session.author_id == member_id)
    and (@date, @time) == details.start()
    and @conditions == details.conditions
    and @rating == details.rating
    and @note == details.note
}

pub fn shown(db: State, user: User, session: Session) -> ShownSession {
  claim result.shows(session, db, user.id)

  details = session.details
  ShownSession {
    id: session.id,
    spot_id: details.spot_id,
    spot_name: db.spots.get(details.spot_id)?.details.name else panic("a break is never deleted"),
    author: account.name_of(db, session.author_id),
    is_mine: session.author_id == user.id,
    date: details.date,
    time: details.time,
    conditions: details.conditions,
    rating: details.rating,
    note: details.note,
  }
}

spec fn ShownSession.may_go_to(self, user: User, db: State, now: Moment) -> Bool {
  access.saved_session(db, @id) is some(session)
    and @shows(session, db, user.id)
    and access.may_see(db, user.id, session, now)
}

export query mine(user: User, db: State, query: Query) -> ServerPage<ShownSession> {
  claim succeeds and every row in result.rows {
    access.saved_session(db, row.id) is some(session)
      and row.shows(session, db, user.id)
      and session.author_id == user.id
  }

  page_of(db, user, access.own_sessions(db, user), query, :spot)
}

export query at_spot(
  user: User,
  db: State,
  now: Now,
  spot_id: Text,
  query: Query,
) -> ServerPage<ShownSession> {
  claim succeeds
    and every row in result.rows { row.spot_id == spot_id and row.may_go_to(user, db, now) }

  page_of(db, user, access.sessions_at(db, user, spot_id, now), query, :author)
}

const latest_count = 6

// Gives the newest sessions that the member may see, at the breaks that are in use.
export query latest(user: User, db: State, now: Now) -> List<ShownSession> {
  claim succeeds and every row in result { row.may_go_to(user, db, now) }

  in_use = spots.by_name(db).filter(spot => not spot.is_retired)
  var sessions = in_use.flat_map(spot => access.sessions_at(db, user, spot.id, now))
  sessions.sort_by(session => matching.newest_first(session))
  sessions.truncate(latest_count)
  sessions.map(session => shown(db, user, session))
}

pub data Totals { score: Score, spot_count: Int }

export query my_totals(user: User, db: State) -> Totals {
  sessions = access.own_sessions(db, user)
  Totals {
    score: sharing.score_of(sessions),
    spot_count: Set.of(sessions.map(it => it.details.spot_id)).size,
  }
}

fn page_of(
  db: State,
  user: User,
  sessions: [Session],
  query: Query,
  subject: Subject,
) -> ServerPage<ShownSession> {
  claim every row in result.rows {
    any session in sessions { row.shows(session, db, user.id) }
  }

  (words, order) = (query.search_words(), query.order("-date"))
  (winds, tides) = (query.filter_values("conditions.wind"), query.filter_values("conditions.tide"))

  var rows = sessions.map(session => shown(db, user, session))
  rows.retain(row => {
    name = if subject is :spot { row.spot_name } else { row.author }
    (winds.is_empty() or winds.has(row.conditions.wind.name))
      and (tides.is_empty() or tides.has(row.conditions.tide.name))
      and words.all(word => text_search.contains("{name} {row.note}", word))
  })

  rows.sort_by(row => (row.date, row.time))
  match order.field {
    "conditions.swell" => rows.sort_by(row => row.conditions.swell)
    "rating" => rows.sort_by(row => row.rating)
    else => {}
  }

  if order.is_descending { rows.reverse() }
  prove every row in rows {
    any session in sessions { row.shows(session, db, user.id) }
  }

  page = query.page_of(rows)
  prove every row in page.rows { rows.has(row) }
  page
}
