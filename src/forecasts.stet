// The ranking of the breaks that a member has contributed to, for the conditions that they give.
part forecast_rules

import server/backend { Now, User }
import ../share/conditions { Conditions, Metres }
import ../share/scores { Score }
import ./access
import ./club_time
import ./logbook { ShownSession }
import ./matching { Forecast }
import ./sharing { Session }
import ./spots { ListedSpot }
import ./state { State }

// `is_lapsed` says that only the member's own sessions there were looked at.
pub data Place { key id: Text, name: Text, is_lapsed: Bool }

pub data RankedSpot { place: Place, score: Score, sessions: List<ShownSession>, widest_gap: Metres }

// Each break that's in use is in one of the three lists.
pub data Outlook {
  conditions: Conditions,
  ranked: List<RankedSpot> = [],
  unmatched: List<Place> = [],
  locked: List<Place> = [],
}

// It's none until the member has entered the conditions. forecast_rules.stet has its claims' terms.
export query outlook(user: User, db: State, now: Now, given: Conditions?) -> Outlook? {
  claim succeeds and result?.conditions == given

  // Each break that's in use is listed just once, and no other is.
  claim if succeeds and result is some(reply) {
    every id: Text {
      reply.times_listed(id) == if db.spots.row(id)?.is_retired == false { 1 } else { 0 }
    }
  }

  // A break is forecast if the member has surfed it and may see a match there, and not otherwise.
  claim if succeeds and result is some(reply) {
    asked = Question { db, member_id: user.id, now, conditions: reply.conditions }
    reply.locked.all(place => asked.is_locked(place))
      and reply.unmatched.all(place => asked.is_unmatched(place))
      and reply.ranked.all(spot => asked.is_surfed(spot.place))
  }

  // A forecast shows the best matches at its own break, and its figures come from just those.
  claim if succeeds and result is some(reply) {
    asked = Question { db, member_id: user.id, now, conditions: reply.conditions }
    every spot in reply.ranked {
      asked.shows_best_matches(spot) and spot.adds_up(asked.conditions)
    }
  }

  claim if succeeds and result is some(reply) { reply.has_best_first() }

  conditions = try given
  outlook_from(db, user, now, survey(db, user, now), conditions)
}

// All that a member may see at a break. Reading that is most of a forecast's work, so a plan does
// it once for all of its windows.
pub data Survey { place: Place, is_locked: Bool, sessions: List<Session> }

// Has each break that's in use, by name.
pub fn survey(db: State, user: User, now: Moment) -> List<Survey> {
  claim is_whole_survey(result, db, user.id, now)

  listed = spots.by_name(db)
  prove every id: Text {
    listed.count(it => it.id == id and not it.is_retired)
      == if db.spots.row(id)?.is_retired == false { 1 } else { 0 }
  }

  var surveys = List<Survey>()
  for done, spot in listed {
    invariant every one in surveys { one.is_true(db, user.id, now) }
    invariant every id: Text {
      surveys.count(it => it.place.id == id)
        == listed[..done].count(it => it.id == id and not it.is_retired)
    }

    if not spot.is_retired { surveys.push(look_at(db, user, now, spot)) }
  }

  surveys
}

fn look_at(db: State, user: User, now: Moment, spot: ListedSpot) -> Survey {
  proved require db.spots.row(spot.id)?.details == spot.details
  claim result.place.id == spot.id and result.is_true(db, user.id, now)

  sessions = access.sessions_at(db, user, spot.id, now)
  standing = sharing.standing(sessions, user.id, club_time.at(db.region, now).date)
  prove (standing is :locked) == not access.has_surfed(db, user.id, spot.id)
  prove (standing is :open(_)) == access.has_surfed_lately(db, user.id, spot.id, now)
  place = Place { id: spot.id, name: spot.details.name, is_lapsed: standing is :lapsed(_) }
  Survey { place, is_locked: standing is :locked, sessions }
}

// This makes `outlook`'s reply, and so has the same claims.
pub fn outlook_from(
  db: State,
  user: User,
  now: Moment,
  surveys: [Survey],
  conditions: Conditions,
) -> Outlook {
  proved require is_whole_survey(surveys, db, user.id, now)
  spec asked = Question { db, member_id: user.id, now, conditions }
  claim result.conditions == conditions and result.has_best_first()
  claim every id: Text {
    result.times_listed(id) == if db.spots.row(id)?.is_retired == false { 1 } else { 0 }
  }

  claim result.locked.all(place => asked.is_locked(place))
    and result.unmatched.all(place => asked.is_unmatched(place))
    and result.ranked.all(spot => asked.is_surfed(spot.place))
  claim every spot in result.ranked { asked.shows_best_matches(spot) and spot.adds_up(conditions) }

  var outlook = Outlook { conditions }, forecasts = List<Forecast>(), places = Map<Text, Place>()
  for done, one in surveys {
    invariant every id: Text {
      outlook.times_listed(id) + forecasts.count(it => it.spot_id == id)
        == surveys[..done].count(it => it.place.id == id)
    }

    invariant every place in outlook.locked { asked.is_locked(place) }
    invariant every place in outlook.unmatched { asked.is_unmatched(place) }
    invariant every id, place in places { place.id == id and asked.is_surfed(place) }
    invariant every forecast in forecasts { asked.uses_best_matches(forecast) }

    finding = finding_at(db, user, now, one, conditions)
    match take finding {
      :locked => outlook.locked.push(one.place)
      :unmatched => outlook.unmatched.push(one.place)
      :forecast(forecast) => {
        forecasts.push(forecast)
        places[one.place.id] = one.place
      }
    }
  }

  best_first = matching.ranked(forecasts, conditions)
  outlook.ranked = best_first.map(forecast => {
    place = places.get(forecast.spot_id) else panic("each forecast's place was kept")
    ranked_spot(db, user, place, forecast, conditions)
  })

  // What the loop found is still so, now that it's been sorted and made ready for the page.
  prove every i in 0..best_first.size {
    outlook.ranked[i].place.id == best_first[i].spot_id
      and outlook.ranked[i].presents(best_first[i], db, user.id, conditions)
  }

  prove every id: Text {
    best_first.count(it => it.spot_id == id) == forecasts.count(it => it.spot_id == id)
  }

  prove every forecast in best_first { asked.uses_best_matches(forecast) }
  prove every i in 0..best_first.size {
    asked.shows_best_matches(outlook.ranked[i])
      and outlook.ranked[i].adds_up(conditions)
      and outlook.ranked[i].sessions.sum(it => gap(it, conditions))
        == best_first[i].sessions.sum(it => matching.swell_gap(it, conditions)).units
  } by {
    shown_as_made(asked, outlook.ranked[i], best_first[i])
  }

  outlook
}

type Finding = locked | unmatched | forecast(Forecast)

fn finding_at(db: State, user: User, now: Moment, one: Survey, conditions: Conditions) -> Finding {
  proved require one.is_true(db, user.id, now)
  spec asked = Question { db, member_id: user.id, now, conditions }
  claim match result {
    :locked => asked.is_locked(one.place)
    :unmatched => asked.is_unmatched(one.place)
    :forecast(made) =>
      asked.is_surfed(one.place) and made.spot_id == one.place.id and asked.uses_best_matches(made)
  }

  if one.is_locked { return :locked }
  :forecast(matching.forecast(one.place.id, one.sessions, conditions) else return :unmatched)
}

fn ranked_spot(
  db: State,
  user: User,
  place: Place,
  forecast: Forecast,
  conditions: Conditions,
) -> RankedSpot {
  claim result.place == place and result.presents(forecast, db, user.id, conditions)

  RankedSpot {
    place,
    score: forecast.score,
    sessions: forecast.sessions.map(session => logbook.shown(db, user, session)),
    widest_gap: forecast.sessions.map(it => matching.swell_gap(it, conditions)).max() else 0,
  }
}
