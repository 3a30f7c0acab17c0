// Finding the sessions that were most like some conditions, and ranking breaks by how those went.
import ../share/conditions { Conditions, Metres }
import ../share/scores { Score, sessions_per_forecast }
import ./sharing { Session }

pub fn swell_gap(session: Session, conditions: Conditions) -> Metres {
  claim result >= 0
  claim session.details.conditions.swell + result == conditions.swell
    or session.details.conditions.swell - result == conditions.swell

  swell = session.details.conditions.swell
  if swell > conditions.swell { swell - conditions.swell } else { conditions.swell - swell }
}

pub spec fn has_same_wind_and_tide(session: Session, conditions: Conditions) -> Bool {
  session.details.conditions.wind == conditions.wind
    and session.details.conditions.tide == conditions.tide
}

pub spec fn is_better_match(one: Session, other: Session, conditions: Conditions) -> Bool {
  swell_gap(one, conditions) < swell_gap(other, conditions)
    or (swell_gap(one, conditions) == swell_gap(other, conditions) and is_newer(one, other))
}

pub spec fn is_newer(one: Session, other: Session) -> Bool {
  one.details.start() > other.details.start()
    or (one.details.start() == other.details.start() and one.logged_at.ms() > other.logged_at.ms())
}

// Returns the sessions that a forecast rests on, with the best match first.
pub fn most_similar(sessions: [Session], conditions: Conditions) -> List<Session> {
  claim result.size == min(3, sessions.count(it => has_same_wind_and_tide(it, conditions)))
  claim every used in result {
    sessions.has(used) and has_same_wind_and_tide(used, conditions)
  }

  // No session that's left out is closer in swell than one that's used, or as close and newer.
  claim every other in sessions {
    if has_same_wind_and_tide(other, conditions) and not result.has(other) {
      result.size == 3 and every used in result { not is_better_match(other, used, conditions) }
    }
  }

  // One good day is never counted twice.
  claim if sessions.all_distinct(it => it.id) { result.all_distinct(it => it.id) }
  claim every used in result {
    result.count(it => it == used) <= sessions.count(it => it == used)
  }

  // No session is listed below a worse match.
  claim every above in 0..result.size {
    every below in above..result.size {
      not is_better_match(result[below], result[above], conditions)
    }
  }

  var matching = sessions.filter(session => {
    session.details.conditions.wind == conditions.wind
      and session.details.conditions.tide == conditions.tide
  })

  matching.sort_by(session => (swell_gap(session, conditions), newest_first(session)))
  matching.truncate(sessions_per_forecast)
  matching
}

// A key to sort by.
pub fn newest_first(session: Session) -> (Int, Int, Int) {
  details = session.details
  (-details.date.day_number(), -details.time.ms_since_midnight(), -session.logged_at.ms())
}

pub data Forecast { spot_id: Text, sessions: List<Session>, score: Score }
  where 1 <= score.count <= sessions_per_forecast and score.count <= score.stars <= 5 * score.count

// It's none if no session had that wind and tide.
pub fn forecast(spot_id: Str, sessions: [Session], conditions: Conditions) -> Forecast? {
  claim (result is none) == not sessions.any(it => has_same_wind_and_tide(it, conditions))

  // The score comes from just the sessions that are shown with it.
  claim if result is some(made) {
    made.spot_id == spot_id
      and made.sessions == most_similar(sessions, conditions)
      and made.score.count == made.sessions.size
      and made.score.stars == made.sessions.sum(it => Int(it.details.rating))
  }

  similar = most_similar(sessions, conditions)
  if similar.is_empty() { return none }
  Forecast { spot_id, score: sharing.score_of(similar), sessions: similar }
}

// Puts the best first. Breaks that nothing separates stay in the order that they came in.
pub fn ranked(forecasts: [Forecast], conditions: Conditions) -> List<Forecast> {
  claim is_permutation(result, forecasts)

  // No break is above one with a higher average. The averages are compared as exact fractions.
  claim every above in 0..result.size {
    every below in above..result.size {
      result[above].score.stars * result[below].score.count
        >= result[below].score.stars * result[above].score.count
    }
  }

  // Of two with the same average, the one with more sessions comes first, and then the closer one.
  claim every above in 0..result.size {
    every below in above..result.size {
      (first, second) = (result[above], result[below])
      if first.score.stars * second.score.count == second.score.stars * first.score.count {
        first.score.count > second.score.count
          or (first.score.count == second.score.count
            and first.sessions.sum(it => swell_gap(it, conditions))
              <= second.sessions.sum(it => swell_gap(it, conditions)))
      }
    }
  }

  forecasts.sorted_by(it => {
    (-sixths(it.score), -it.score.count, it.sessions.sum(session => swell_gap(session, conditions)))
  })
}

// An average of up to three ratings is a whole number of sixths, so this rounds nothing.
pub fn sixths(score: Score) -> Int { score.stars * 6 / score.count }
