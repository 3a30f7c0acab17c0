// Finding the days that were most like today, and ranking breaks by how those went.
import ../share/conditions { Conditions, Metres }
import ../share/scores { Score, sessions_per_forecast }
import ./sharing { Session }

pub fn swell_gap(session: Session, today: Conditions) -> Metres {
  claim result >= 0
  claim session.details.conditions.swell + result == today.swell
    or session.details.conditions.swell - result == today.swell

  swell = session.details.conditions.swell
  if swell > today.swell { swell - today.swell } else { today.swell - swell }
}

pub spec fn has_same_wind_and_tide(session: Session, today: Conditions) -> Bool {
  session.details.conditions.wind == today.wind and session.details.conditions.tide == today.tide
}

pub spec fn is_better_match(one: Session, other: Session, today: Conditions) -> Bool {
  swell_gap(one, today) < swell_gap(other, today)
    or (swell_gap(one, today) == swell_gap(other, today) and is_newer(one, other))
}

pub spec fn is_newer(one: Session, other: Session) -> Bool {
  one.details.start() > other.details.start()
    or (one.details.start() == other.details.start() and one.logged_at.ms() > other.logged_at.ms())
}

// Returns the sessions that a forecast rests on, with the best match first.
pub fn most_similar(sessions: [Session], today: Conditions) -> List<Session> {
  claim result.size == min(3, sessions.count(it => has_same_wind_and_tide(it, today)))
  claim every used in result { sessions.has(used) and has_same_wind_and_tide(used, today) }

  // No session that's left out is closer in swell than one that's used, or as close and newer.
  claim every other in sessions {
    if has_same_wind_and_tide(other, today) and not result.has(other) {
      result.size == 3 and every used in result { not is_better_match(other, used, today) }
    }
  }

  // One good day is never counted twice.
  claim if sessions.all_distinct(it => it.id) { result.all_distinct(it => it.id) }
  claim every used in result {
    result.count(it => it == used) <= sessions.count(it => it == used)
  }

  // No session is listed below a worse match.
  claim every above in 0..result.size {
    every below in above..result.size { not is_better_match(result[below], result[above], today) }
  }

  var matching = sessions.filter(session => {
    session.details.conditions.wind == today.wind and session.details.conditions.tide == today.tide
  })

  matching.sort_by(session => (swell_gap(session, today), newest_first(session)))
  matching.truncate(sessions_per_forecast)
  matching
}

// A key to sort by.
pub fn newest_first(session: Session) -> (Int, Int, Int) {
  details = session.details
  (-details.date.day_number(), -details.time.ms_since_midnight(), -session.logged_at.ms())
}

pub data Forecast { spot_id: Text, sessions: List<Session>, score: Score }
  where 1 <= score.count <= sessions_per_forecast and score.count <= score.stars <= 5 * score.count

// It's none if no session had today's wind and tide.
pub fn forecast(spot_id: Str, sessions: [Session], today: Conditions) -> Forecast? {
  claim (result is none) == not sessions.any(it => has_same_wind_and_tide(it, today))

  // The score comes from just the sessions that are shown with it.
  claim if result is some(made) {
    made.spot_id == spot_id
      and made.sessions == most_similar(sessions, today)
      and made.score.count == made.sessions.size
      and made.score.stars == made.sessions.sum(it => Int(it.details.rating))
  }

  similar = most_similar(sessions, today)
  if similar.is_empty() { return none }
  Forecast { spot_id, score: sharing.score_of(similar), sessions: similar }
}

// Puts the best first. Breaks that nothing separates stay in the order that they came in.
pub fn ranked(forecasts: [Forecast], today: Conditions) -> List<Forecast> {
  claim is_permutation(result, forecasts)

  // No break is above one with a higher average. The averages are compared as exact fractions.
  claim every above in 0..result.size {
    every below in above..result.size {
      result[above].score.stars * result[below].score.count
        >= result[below].score.stars * result[above].score.count
    }
  }

  // Of two with the same average, the one with more sessions comes first, and then the closer one.
  claim every above in 0..result.size {
    every below in above..result.size {
      (first, second) = (result[above], result[below])
      if first.score.stars * second.score.count == second.score.stars * first.score.count {
        first.score.count > second.score.count
          or (first.score.count == second.score.count
            and first.sessions.sum(it => swell_gap(it, today))
              <= second.sessions.sum(it => swell_gap(it, today)))
      }
    }
  }

  forecasts.sorted_by(it => {
    (-sixths(it.score), -it.score.count, it.sessions.sum(session => swell_gap(session, today)))
  })
}

// An average of up to three ratings is a whole number of sixths, so this rounds nothing.
pub fn sixths(score: Score) -> Int { score.stars * 6 / score.count }
