// Today's ranking of the breaks that a member has contributed to.
import server/backend { Now, User }
import ../share/conditions { Conditions, Metres }
import ../share/scores { Score }
import ./access
import ./club_time
import ./logbook { ShownSession }
import ./matching { Forecast }
import ./sharing
import ./spots
import ./state { State }

// `is_lapsed` says that only the member's own sessions there were looked at.
pub data Place { key id: Text, name: Text, is_lapsed: Bool }

pub data RankedSpot { place: Place, score: Score, sessions: List<ShownSession>, widest_gap: Metres }

// Each break that's in use is in one of the three lists.
pub data Outlook {
  conditions: Conditions,
  ranked: List<RankedSpot> = [],
  unmatched: List<Place> = [],
  locked: List<Place> = [],
}

// It's none until the member has entered the conditions.
export query outlook(user: User, db: State, now: Now, given: Conditions?) -> Outlook? {
  conditions = try given
  today = club_time.at(db.region, now).date
  var outlook = Outlook { conditions }, forecasts = List<Forecast>(), places = Map<Text, Place>()
  for spot in spots.by_name(db) {
    if spot.is_retired { continue }
    sessions = access.sessions_at(db, user, spot.id, now)
    standing = sharing.standing(sessions, user.id, today)
    place = Place { id: spot.id, name: spot.details.name, is_lapsed: standing is :lapsed(_) }
    if standing is :locked {
      outlook.locked.push(place)
    } else if matching.forecast(spot.id, sessions, conditions) is some(forecast) {
      forecasts.push(forecast)
      places[spot.id] = place
    } else {
      outlook.unmatched.push(place)
    }
  }

  outlook.ranked = matching.ranked(forecasts, conditions).map(forecast => RankedSpot {
    place: places.get(forecast.spot_id) else panic("each forecast's place was kept"),
    score: forecast.score,
    sessions: forecast.sessions.map(session => logbook.shown(db, user, session)),
    widest_gap: forecast.sessions.map(it => matching.swell_gap(it, conditions)).max() else 0,
  })

  outlook
}
