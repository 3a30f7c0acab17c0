// What the sea has really been doing today, by the sessions that a member may see.
part so_far_rules

import time { Date }
import server/backend { User }
import ../share/conditions { Conditions, Metres, Swell, Wind }
import ../share/day_sheets { DaySheet, Window }
import ./access
import ./club_time
import ./forecasts { Survey }
import ./matching
import ./sharing { Session }
import ./spots
import ./state { StartTime, State }
import ./windows

// A session whose swell is this far from the sheet's disagrees with it.
const telling_gap: Metres = 0.5

// The time, swell and wind are the latest session's. `disputed` is the window that holds its start,
// if the two disagree.
pub data SoFar { count: Int, time: StartTime, swell: Swell, wind: Wind, disputed: Window? }

// It's none if the member may see no session from today.
pub fn summarize(db: State, user: User, now: Moment, surveys: [Survey], sheet: DaySheet) -> SoFar? {
  proved require forecasts.is_whole_survey(surveys, db, user.id, now)
  claim is_true(result, db, user.id, now)
  claim if result is some(shown) { shown.warns_rightly(sheet) }

  sessions = seen_today(db, user, now, surveys)
  latest = try sessions.min_by(session => matching.newest_first(session))
  Conditions { swell, wind, .. } = latest.details.conditions
  disputed = disputed_by(latest, sheet)
  SoFar { count: sessions.size, time: latest.details.time, swell, wind, disputed }
}

fn disputed_by(session: Session, sheet: DaySheet) -> Window? {
  window = try windows.of_day(sheet).first_where(it => it.holds(session.details.time.hour))
  agrees = session.details.conditions.wind == window.conditions.wind
    and matching.swell_gap(session, window.conditions) < telling_gap
  if agrees { none } else { window }
}

// `surveys` has the breaks that are in use, so only the retired ones are left to read.
fn seen_today(db: State, user: User, now: Moment, surveys: [Survey]) -> List<Session> {
  proved require forecasts.is_whole_survey(surveys, db, user.id, now)
  claim are_all_seen_today(result, db, user.id, now)

  date = club_time.at(db.region, now).date
  var seen = List<Session>()
  for done, one in surveys {
    invariant every session: Session {
      seen.count(it => it == session)
        == if is_seen_today(session, db, user.id, now) {
          surveys[..done].count(it => it.place.id == session.details.spot_id)
        } else {
          0
        }
    }

    seen += surfed_on(date, one.sessions)
  }

  listed = spots.by_name(db)
  prove every id: Text {
    listed.count(it => it.id == id and it.is_retired)
      == if db.spots.row(id)?.is_retired == true { 1 } else { 0 }
  }

  for done, spot in listed {
    invariant every session: Session {
      id = session.details.spot_id
      seen.count(it => it == session)
        == if is_seen_today(session, db, user.id, now) {
          surveys.count(it => it.place.id == id)
            + listed[..done].count(it => it.id == id and it.is_retired)
        } else {
          0
        }
    }

    if spot.is_retired {
      seen += surfed_on(date, access.sessions_at(db, user, spot.id, now))
    }
  }

  seen
}

fn surfed_on(date: Date, sessions: [Session]) -> List<Session> {
  proved require sessions.all_distinct(it => it.id)
  claim every session: Session {
    result.count(it => it == session)
      == if sessions.has(session) and session.details.date == date { 1 } else { 0 }
  }

  sessions.filter(session => session.details.date == date)
}
