// What the claims on a plan mean. None of this runs.
part of plans

spec fn cover_rest_of_day(to_come: [Window], sheet: DaySheet, date: Date, now: ClubTime) -> Bool {
  are_covered = every hour: Hour {
    if 5 <= hour < 19 and is_to_come(hour, date, now) { to_come.count(it => it.holds(hour)) == 1 }
  }

  are_covered and every window in to_come {
    windows.is_steady(sheet, window) and is_to_come(window.until - 1, date, now)
  }
}

// The hour that's under way counts.
spec fn is_to_come(hour: Int, date: Date, now: ClubTime) -> Bool {
  date > now.date or (date == now.date and hour >= now.time.hour)
}

spec fn are_as_typed(slots: [Slot], to_come: [Window], user: User, db: State, now: Now) -> Bool {
  slots.all(slot => to_come.has(slot.window)) and every window in to_come {
    if forecasts.outlook(user, db, now, window.conditions) returns reply {
      reply is some(typed)
        and every spot: RankedSpot { slots.has(Slot { window, spot }) == typed.ranked.has(spot) }
    }
  }
}

// There's one if any forecast is sound, and no sound forecast beats it.
spec fn is_best_bet(best_bet: Slot?, slots: [Slot]) -> Bool {
  bet = best_bet else return not slots.any(it => it.has_three_close_sessions())
  slots.has(bet)
    and bet.has_three_close_sessions()
    and every other in slots { not (other.has_three_close_sessions() and other.beats(bet)) }
}

// It's the best that isn't sound, and is only left out for a best bet whose average is as high.
spec fn is_long_shot(long_shot: Slot?, slots: [Slot], best_bet: Slot?) -> Bool {
  shot = long_shot else return every other in slots {
    other.has_three_close_sessions() or (best_bet is some(bet) and other.lead_over(bet) <= 0)
  }

  slots.has(shot)
    and not shot.has_three_close_sessions()
    and (every other in slots { other.has_three_close_sessions() or not other.beats(shot) })
    and (best_bet is not some(bet) or shot.lead_over(bet) > 0)
}

// Each break that's in use is listed once and by its own name, as locked just if the member hasn't
// surfed it, and as lapsed just if their year there has run out.
spec fn list_each_break(
  places: [Place],
  locked: [Place],
  db: State,
  member_id: Str,
  now: Moment,
) -> Bool {
  are_listed_once = every id: Text {
    places.count(it => it.id == id) + locked.count(it => it.id == id)
      == if db.spots.row(id)?.is_retired == false { 1 } else { 0 }
  }

  are_listed_once
    and places.all(it => it.is_true(false, db, member_id, now))
    and locked.all(it => it.is_true(true, db, member_id, now))
}

// Each forecast of a lower break is matched by one of each break above it.
spec fn are_by_best_slot(places: [Place], slots: [Slot]) -> Bool {
  every above in 0..places.size {
    every below in above..places.size {
      every lower in slots {
        lower.spot.place.id != places[below].id or any upper in slots {
          upper.spot.place.id == places[above].id and not lower.beats(upper)
        }
      }
    }
  }
}

spec fn Slot.has_three_close_sessions(self) -> Bool {
  @spot.sessions.size == 3 and @spot.sessions.all(it => forecasts.gap(it, @window.conditions) < 10)
}

spec fn has_best_first(slots: [Slot]) -> Bool {
  every above in 0..slots.size {
    every below in above..slots.size { not slots[below].beats(slots[above]) }
  }
}

// The higher average wins, then more sessions, then closer swells, and then the earlier window.
spec fn Slot.beats(self, other: Slot) -> Bool {
  if @lead_over(other) != 0 { return @lead_over(other) > 0 }
  if @spot.score.count != other.spot.score.count {
    return @spot.score.count > other.spot.score.count
  }

  if @total_gap() != other.total_gap() { return @total_gap() < other.total_gap() }
  @window.from < other.window.from
}

// It's positive if this one's average is the higher, as an exact fraction.
spec fn Slot.lead_over(self, other: Slot) -> Int {
  @spot.score.stars * other.spot.score.count - other.spot.score.stars * @spot.score.count
}

spec fn Slot.total_gap(self) -> Int {
  @spot.sessions.sum(it => forecasts.gap(it, @window.conditions))
}

// ## For the proof alone

spec fn Slot.is_scored(self) -> Bool {
  1 <= @spot.score.count <= 3 and 0 <= @spot.score.stars <= 15 and @spot.adds_up(@window.conditions)
}

proof fn rank_agrees(one: Slot, other: Slot) {
  require one.is_scored() and other.is_scored()
  claim if one.rank() <= other.rank() { not other.beats(one) }
}
