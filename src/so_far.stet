// What the sea has really been doing today, by the sessions that a member may see.
import time { Date }
import server/backend { User }
import ../share/conditions { Conditions, Metres, Swell, Wind }
import ../share/day_sheets { DaySheet, Window }
import ./access
import ./club_time
import ./forecasts { Survey }
import ./matching
import ./sharing { Session }
import ./spots
import ./state { StartTime, State }
import ./windows

// A session whose swell is this far from the sheet's disagrees with it.
const telling_gap: Metres = 0.5

// The time, swell and wind are the latest session's. `disputed` is the window that holds its start,
// if the two disagree.
pub data SoFar { count: Int, time: StartTime, swell: Swell, wind: Wind, disputed: Window? }

// It's none if the member may see no session from today.
pub fn today(db: State, user: User, now: Moment, surveys: [Survey], sheet: DaySheet) -> SoFar? {
  sessions = seen_today(db, user, now, surveys)
  latest = try sessions.min_by(session => matching.newest_first(session))
  Conditions { swell, wind, .. } = latest.details.conditions
  disputed = disputed_by(latest, sheet)
  SoFar { count: sessions.size, time: latest.details.time, swell, wind, disputed }
}

fn disputed_by(session: Session, sheet: DaySheet) -> Window? {
  window = try windows.of_day(sheet).first_where(it => it.holds(session.details.time.hour))
  agrees = session.details.conditions.wind == window.conditions.wind
    and matching.swell_gap(session, window.conditions) < telling_gap
  if agrees { none } else { window }
}

// `surveys` has the breaks that are in use, so only the retired ones are left to read.
fn seen_today(db: State, user: User, now: Moment, surveys: [Survey]) -> List<Session> {
  date = club_time.at(db.region, now).date
  retired = spots.by_name(db).filter(spot => spot.is_retired)
  surveys.flat_map(one => surfed_on(date, one.sessions))
    + retired.flat_map(spot => surfed_on(date, access.sessions_at(db, user, spot.id, now)))
}

fn surfed_on(date: Date, sessions: [Session]) -> List<Session> {
  sessions.filter(session => session.details.date == date)
}
