// What the claims on `outlook` mean, in terms of the saved rows. None of this runs.
part of forecasts

// A member asks, at some moment, how their breaks will be in some conditions.
spec data Question { db: State, member_id: Text, now: Moment, conditions: Conditions }

spec fn Outlook.times_listed(self, spot_id: Str) -> Int {
  @ranked.count(it => it.place.id == spot_id)
    + @unmatched.count(it => it.id == spot_id)
    + @locked.count(it => it.id == spot_id)
}

spec fn Question.is_locked(self, place: Place) -> Bool {
  @db.spots.row(place.id)?.details.name == place.name
    and not access.has_surfed(@db, @member_id, place.id)
    and not place.is_lapsed
}

spec fn Question.is_surfed(self, place: Place) -> Bool {
  @db.spots.row(place.id)?.details.name == place.name
    and access.has_surfed(@db, @member_id, place.id)
    and place.is_lapsed == not access.has_surfed_lately(@db, @member_id, place.id, @now)
}

spec fn Question.is_unmatched(self, place: Place) -> Bool {
  @is_surfed(place) and every session: Session { not @is_match(session, place.id) }
}

// Whether the forecast for this break could use the session.
spec fn Question.is_match(self, session: Session, spot_id: Str) -> Bool {
  session.details.spot_id == spot_id
    and access.may_see(@db, @member_id, session, @now)
    and matching.has_same_wind_and_tide(session, @conditions)
}

spec fn Question.shows_best_matches(self, spot: RankedSpot) -> Bool {
  are_matches = every shown in spot.sessions {
    access.saved_session(@db, shown.id) is some(used)
      and shown.shows(used, @db, @member_id)
      and @is_match(used, spot.place.id)
  }

  // A match is only left out for three that are at least as good.
  none_is_missed = every other: Session {
    if @is_match(other, spot.place.id) and not spot.sessions.any(it => it.id == other.id) {
      spot.sessions.size == 3 and every shown in spot.sessions {
        access.saved_session(@db, shown.id) is some(used)
          and not matching.is_better_match(other, used, @conditions)
      }
    }
  }

  1 <= spot.sessions.size <= 3
    and spot.sessions.all_distinct(it => it.id)
    and are_matches
    and none_is_missed
}

pub spec fn RankedSpot.adds_up(self, conditions: Conditions) -> Bool {
  @score.count == @sessions.size
    and @score.stars == @sessions.sum(it => Int(it.rating))
    and @sessions.all(it => gap(it, conditions) <= @widest_gap.units)
    and @sessions.any(it => gap(it, conditions) == @widest_gap.units)
}

// In tenths of a metre.
pub spec fn gap(shown: ShownSession, conditions: Conditions) -> Int {
  (shown.conditions.swell.units - conditions.swell.units).abs()
}

spec fn Outlook.has_best_first(self) -> Bool {
  every above in 0..@ranked.size {
    every below in above..@ranked.size { not @ranked[below].beats(@ranked[above], @conditions) }
  }
}

// The higher average wins, then the one with more sessions, and then the one with closer swells.
spec fn RankedSpot.beats(self, other: RankedSpot, conditions: Conditions) -> Bool {
  lead = @score.stars * other.score.count - other.score.stars * @score.count
  if lead != 0 { return lead > 0 }
  if @score.count != other.score.count { return @score.count > other.score.count }
  @sessions.sum(it => gap(it, conditions)) < other.sessions.sum(it => gap(it, conditions))
}

// ## For the proof alone

pub spec fn is_whole_survey(surveys: [Survey], db: State, member_id: Str, now: Moment) -> Bool {
  surveys.all(one => one.is_true(db, member_id, now)) and every id: Text {
    surveys.count(it => it.place.id == id)
      == if db.spots.row(id)?.is_retired == false { 1 } else { 0 }
  }
}

pub spec fn Place.is_true(self, is_locked: Bool, db: State, member_id: Str, now: Moment) -> Bool {
  db.spots.row(@id)?.details.name == @name
    and is_locked == not access.has_surfed(db, member_id, @id)
    and @is_lapsed == (not is_locked and not access.has_surfed_lately(db, member_id, @id, now))
}

spec fn Survey.is_true(self, db: State, member_id: Str, now: Moment) -> Bool {
  @place.is_true(@is_locked, db, member_id, now)
    and @sessions.all_distinct(it => it.id)
    and every session: Session {
      @sessions.has(session)
        == (session.details.spot_id == @place.id and access.may_see(db, member_id, session, now))
    }
}

// Like `shows_best_matches` and `adds_up`, for a forecast that hasn't been made ready for the page.
spec fn Question.uses_best_matches(self, made: Forecast) -> Bool {
  made.sessions.all_distinct(it => it.id)
    and made.score.count == made.sessions.size
    and made.score.stars == made.sessions.sum(it => Int(it.details.rating))
    and made.sessions.all(used => @is_match(used, made.spot_id))
    and every other: Session {
      if @is_match(other, made.spot_id) and not made.sessions.has(other) {
        made.sessions.size == 3
          and every used in made.sessions { not matching.is_better_match(other, used, @conditions) }
      }
    }
}

spec fn RankedSpot.presents(
  self,
  made: Forecast,
  db: State,
  member_id: Str,
  conditions: Conditions,
) -> Bool {
  @score == made.score
    and @sessions.size == made.sessions.size
    and (every i in 0..@sessions.size { @sessions[i].shows(made.sessions[i], db, member_id) })
    and @widest_gap == (made.sessions.map(it => matching.swell_gap(it, conditions)).max() else 0)
}

proof fn shown_as_made(asked: Question, spot: RankedSpot, made: Forecast) {
  require spot.place.id == made.spot_id
    and spot.presents(made, asked.db, asked.member_id, asked.conditions)
  require asked.uses_best_matches(made)
  claim asked.shows_best_matches(spot)
  claim spot.adds_up(asked.conditions)
  claim spot.sessions.sum(it => gap(it, asked.conditions))
    == made.sessions.sum(it => matching.swell_gap(it, asked.conditions)).units
}
