// Today's ranking of the breaks that a member has contributed to.
part forecast_rules

import server/backend { Now, User }
import ../share/conditions { Conditions, Metres }
import ../share/scores { Score }
import ./access
import ./club_time
import ./logbook { ShownSession }
import ./matching { Forecast }
import ./sharing { Session }
import ./spots { ListedSpot }
import ./state { State }

// `is_lapsed` says that only the member's own sessions there were looked at.
pub data Place { key id: Text, name: Text, is_lapsed: Bool }

pub data RankedSpot { place: Place, score: Score, sessions: List<ShownSession>, widest_gap: Metres }

// Each break that's in use is in one of the three lists.
pub data Outlook {
  conditions: Conditions,
  ranked: List<RankedSpot> = [],
  unmatched: List<Place> = [],
  locked: List<Place> = [],
}

// It's none until the member has entered the conditions. forecast_rules.stet has its claims' terms.
export query outlook(user: User, db: State, now: Now, given: Conditions?) -> Outlook? {
  claim succeeds and result?.conditions == given

  // Each break that's in use is listed just once, and no other is.
  claim if succeeds and result is some(reply) {
    every id: Text {
      reply.times_listed(id) == if db.spots.row(id)?.is_retired == false { 1 } else { 0 }
    }
  }

  // A break is forecast if the member has surfed it and may see a match there, and not otherwise.
  claim if succeeds and result is some(reply) {
    asked = Question { db, member_id: user.id, now, today: reply.conditions }
    reply.locked.all(place => asked.is_locked(place))
      and reply.unmatched.all(place => asked.is_unmatched(place))
      and reply.ranked.all(spot => asked.is_surfed(spot.place))
  }

  // A forecast shows the best matches at its own break, and its figures come from just those.
  claim if succeeds and result is some(reply) {
    asked = Question { db, member_id: user.id, now, today: reply.conditions }
    every spot in reply.ranked { asked.shows_best_matches(spot) and spot.adds_up(asked.today) }
  }

  claim if succeeds and result is some(reply) { reply.has_best_first() }

  conditions = try given
  spec asked = Question { db, member_id: user.id, now, today: conditions }
  var outlook = Outlook { conditions }, forecasts = List<Forecast>(), places = Map<Text, Place>()
  listed = spots.by_name(db)
  for done, spot in listed {
    invariant every id: Text {
      outlook.times_listed(id) + forecasts.count(it => it.spot_id == id)
        == listed[..done].count(it => it.id == id and not it.is_retired)
    }

    invariant every place in outlook.locked { asked.is_locked(place) }
    invariant every place in outlook.unmatched { asked.is_unmatched(place) }
    invariant every id, place in places { place.id == id and asked.is_surfed(place) }
    invariant every forecast in forecasts { asked.uses_best_matches(forecast) }

    if spot.is_retired { continue }
    (place, finding) = look_at(db, user, now, spot, conditions)
    match take finding {
      :locked => outlook.locked.push(place)
      :unmatched => outlook.unmatched.push(place)
      :forecast(forecast) => {
        forecasts.push(forecast)
        places[spot.id] = place
      }
    }
  }

  best_first = matching.ranked(forecasts, conditions)
  outlook.ranked = best_first.map(forecast => {
    place = places.get(forecast.spot_id) else panic("each forecast's place was kept")
    ranked_spot(db, user, place, forecast, conditions)
  })

  // What the loop found is still so, now that it's been sorted and made ready for the page.
  prove every i in 0..best_first.size {
    outlook.ranked[i].place.id == best_first[i].spot_id
      and outlook.ranked[i].presents(best_first[i], db, user.id, conditions)
  }

  prove every id: Text {
    best_first.count(it => it.spot_id == id) == forecasts.count(it => it.spot_id == id)
  }

  prove every id: Text {
    listed.count(it => it.id == id and not it.is_retired)
      == if db.spots.row(id)?.is_retired == false { 1 } else { 0 }
  }

  prove every forecast in best_first { asked.uses_best_matches(forecast) }
  prove every i in 0..best_first.size {
    asked.shows_best_matches(outlook.ranked[i])
      and outlook.ranked[i].adds_up(conditions)
      and outlook.ranked[i].sessions.sum(it => gap(it, conditions))
        == best_first[i].sessions.sum(it => matching.swell_gap(it, conditions)).units
  } by {
    shown_as_made(asked, outlook.ranked[i], best_first[i])
  }

  outlook
}

type Finding = locked | unmatched | forecast(Forecast)

fn look_at(
  db: State,
  user: User,
  now: Moment,
  spot: ListedSpot,
  today: Conditions,
) -> (Place, Finding) {
  proved require db.spots.row(spot.id)?.details == spot.details
  spec asked = Question { db, member_id: user.id, now, today }
  claim result.0.id == spot.id and match result.1 {
    :locked => asked.is_locked(result.0)
    :unmatched => asked.is_unmatched(result.0)
    :forecast(made) =>
      asked.is_surfed(result.0) and made.spot_id == spot.id and asked.uses_best_matches(made)
  }

  sessions = access.sessions_at(db, user, spot.id, now)
  standing = sharing.standing(sessions, user.id, club_time.at(db.region, now).date)
  prove (standing is :locked) == not access.has_surfed(db, user.id, spot.id)
  prove (standing is :open(_)) == access.has_surfed_lately(db, user.id, spot.id, now)
  place = Place { id: spot.id, name: spot.details.name, is_lapsed: standing is :lapsed(_) }
  if standing is :locked { return (place, :locked) }
  forecast = matching.forecast(spot.id, sessions, today) else return (place, :unmatched)
  (place, :forecast(forecast))
}

fn ranked_spot(
  db: State,
  user: User,
  place: Place,
  forecast: Forecast,
  today: Conditions,
) -> RankedSpot {
  claim result.place == place and result.presents(forecast, db, user.id, today)

  RankedSpot {
    place,
    score: forecast.score,
    sessions: forecast.sessions.map(session => logbook.shown(db, user, session)),
    widest_gap: forecast.sessions.map(it => matching.swell_gap(it, today)).max() else 0,
  }
}
