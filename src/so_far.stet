// What the sea has really been doing today, by the sessions that a member may see.
import time { Date }
import server/backend { User }
import ../share/conditions { Swell, Wind }
import ./access
import ./club_time
import ./forecasts { Survey }
import ./matching
import ./sharing { Session }
import ./spots
import ./state { StartTime, State }

// The time, swell and wind are the latest session's.
pub data SoFar { count: Int, time: StartTime, swell: Swell, wind: Wind }

// It's none if the member may see no session from today.
pub fn today(db: State, user: User, now: Moment, surveys: [Survey]) -> SoFar? {
  sessions = seen_today(db, user, now, surveys)
  latest = (try sessions.min_by(session => matching.newest_first(session))).details
  SoFar {
    count: sessions.size,
    time: latest.time,
    swell: latest.conditions.swell,
    wind: latest.conditions.wind,
  }
}

// `surveys` has the breaks that are in use, so only the retired ones are left to read.
fn seen_today(db: State, user: User, now: Moment, surveys: [Survey]) -> List<Session> {
  date = club_time.at(db.region, now).date
  retired = spots.by_name(db).filter(spot => spot.is_retired)
  surveys.flat_map(one => surfed_on(date, one.sessions))
    + retired.flat_map(spot => surfed_on(date, access.sessions_at(db, user, spot.id, now)))
}

fn surfed_on(date: Date, sessions: [Session]) -> List<Session> {
  sessions.filter(session => session.details.date == date)
}
