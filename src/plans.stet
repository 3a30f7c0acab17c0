// A member's plan for a day: their forecasts in each of its windows, and the pick of them.
part plan_rules

import time { Date, Hour }
import server/backend { Now, User }
import ../share/day_sheets { DaySheet, Window, end_hour }
import ./club_time { ClubTime }
import ./forecasts { Place, RankedSpot, Survey }
import ./matching
import ./so_far { SoFar }
import ./state { State }
import ./windows

// One break's forecast in one window.
pub data Slot { window: Window, spot: RankedSpot }

// `slots` and `places` have the best first. Each break that's in use is in `places` or `locked`.
// Only today's plan can have `so_far`.
pub data Plan {
  windows: List<Window>,
  slots: List<Slot>,
  places: List<Place>,
  locked: List<Place>,
  best_bet: Slot?,
  long_shot: Slot?,
  so_far: SoFar? = none,
}

// `plan` is none if the day has no sheet.
pub data PlannedDay { date: Date, plan: Plan? }

// With no day picked, it's for the next one that has hours to come. plan_rules.stet has its claims'
// terms.
export query on_day(user: User, db: State, now: Now, picked: Date?) -> PlannedDay {
  claim succeeds and (picked is none or picked == result.date)
  claim succeeds and (result.plan is none) == (db.sheets.row(result.date) is none)

  // Each hour that's still to come is in exactly one window, and no window has ended.
  claim if succeeds and result.plan is some(plan) and db.sheets.row(result.date) is some(sheet) {
    cover_rest_of_day(plan.windows, sheet.entries, result.date, club_time.at(db.region, now))
  }

  // It has just the forecasts that the member would get now by typing in each window's conditions.
  claim if succeeds and result.plan is some(plan) {
    are_as_typed(plan.slots, plan.windows, user, db, now)
  }

  claim if succeeds and result.plan is some(plan) { is_best_bet(plan.best_bet, plan.slots) }
  claim if succeeds and result.plan is some(plan) {
    is_long_shot(plan.long_shot, plan.slots, plan.best_bet)
  }

  claim if succeeds and result.plan is some(plan) {
    list_each_break(plan.places, plan.locked, db, user.id, now)
  }

  // No break is listed above one that has a better forecast than all of its own.
  claim if succeeds and result.plan is some(plan) { are_by_best_slot(plan.places, plan.slots) }

  // Only today's plan tells of today's sessions, and it goes by just those that the member may see.
  claim if succeeds and result.plan is some(plan) {
    if result.date == club_time.at(db.region, now).date {
      so_far.is_true(plan.so_far, db, user.id, now)
    } else {
      plan.so_far is none
    }
  }

  claim if succeeds and result.plan?.so_far is some(day_so_far) {
    db.sheets.row(result.date) is some(sheet) and day_so_far.warns_rightly(sheet.entries)
  }

  at_club = club_time.at(db.region, now)
  date = picked else next_date(at_club)
  sheet = db.sheets.get(date) else return PlannedDay { date, plan: none }
  to_come = windows_to_come(sheet.entries, date, at_club)
  surveys = forecasts.survey(db, user, now)
  slots = best_first(slots_in(db, user, now, surveys, to_come))
  best_bet = best_bet_of(slots)
  long_shot = long_shot_of(slots, best_bet)
  (surfed, locked) = surfed_and_locked(surveys)
  places = by_best_slot(surfed, slots)
  prove every id: Text {
    places.count(it => it.id == id) == surfed.count(it => it.id == id)
  }

  day_so_far = if date == at_club.date {
    so_far.summarize(db, user, now, surveys, sheet.entries)
  } else {
    none
  }

  plan = Plan { windows: to_come, slots, places, locked, best_bet, long_shot, so_far: day_so_far }
  PlannedDay { date, plan }
}

pub data NextDay { date: Date, is_today: Bool, has_sheet: Bool }

// The first screen leads to this day's plan.
export query next_day(_: User, db: State, now: Now) -> NextDay {
  at_club = club_time.at(db.region, now)
  date = next_date(at_club)
  NextDay { date, is_today: date == at_club.date, has_sheet: db.sheets.has(date) }
}

// Today, or from 7 pm tomorrow.
fn next_date(now: ClubTime) -> Date {
  if now.time.hour < end_hour { return now.date }
  now.date.plus_days(1) else panic("it isn't the year 9999")
}

fn windows_to_come(sheet: DaySheet, date: Date, now: ClubTime) -> List<Window> {
  claim cover_rest_of_day(result, sheet, date, now)

  if date < now.date { return [] }
  all = windows.of_day(sheet)
  if date > now.date { return all }
  all.filter(window => window.until > now.time.hour)
}

fn slots_in(db: State, user: User, now: Now, surveys: [Survey], to_come: [Window]) -> List<Slot> {
  proved require forecasts.is_whole_survey(surveys, db, user.id, now)
  proved require identical(surveys, forecasts.survey(db, user, now))
  claim are_as_typed(result, to_come, user, db, now) and result.all(slot => slot.is_scored())

  var slots = List<Slot>()
  for done, window in to_come {
    invariant are_as_typed(slots, to_come[..done], user, db, now)
    invariant slots.all(slot => slot.is_scored())

    outlook = forecasts.outlook_from(db, user, now, surveys, window.conditions)
    prove if forecasts.outlook(user, db, now, window.conditions) returns typed { typed == outlook }
    here = outlook.ranked.map(spot => Slot { window, spot })
    prove every slot: Slot {
      here.has(slot) == (slot.window == window and outlook.ranked.has(slot.spot))
    }

    slots += here
  }

  slots
}

// The sort is stable, so a tie within a window stays as the ranking has it, which is by name.
fn best_first(slots: [Slot]) -> List<Slot> {
  proved require slots.all(slot => slot.is_scored())
  claim is_permutation(result, slots) and has_best_first(result)
  claim every slot: Slot { result.has(slot) == slots.has(slot) }

  sorted = slots.sorted_by(slot => slot.rank())
  prove every slot in sorted { slot.is_scored() }
  prove every above in 0..sorted.size {
    every below in above..sorted.size { not sorted[below].beats(sorted[above]) }
  } by {
    rank_agrees(sorted[above], sorted[below])
  }

  sorted
}

// A key to sort by.
fn Slot.rank(self) -> (Int, Int, Int, Int) {
  claim result == (-matching.sixths(@spot.score), -@spot.score.count, @total_gap(), @window.from)

  swell = @window.conditions.swell
  total_gap = @spot.sessions.sum(it => (it.conditions.swell.units - swell.units).abs())
  (-matching.sixths(@spot.score), -@spot.score.count, total_gap, @window.from)
}

fn best_bet_of(slots: [Slot]) -> Slot? {
  proved require slots.all(slot => slot.is_scored()) and has_best_first(slots)
  claim is_best_bet(result, slots)

  slots[try slots.find_where(slot => slot.is_sound())]
}

fn long_shot_of(slots: [Slot], best_bet: Slot?) -> Slot? {
  proved require slots.all(slot => slot.is_scored()) and has_best_first(slots)
  proved require is_best_bet(best_bet, slots)
  claim is_long_shot(result, slots, best_bet)

  shot = slots[try slots.find_where(slot => not slot.is_sound())]
  if best_bet is some(bet) and matching.sixths(shot.spot.score) <= matching.sixths(bet.spot.score) {
    return none
  }

  shot
}

fn Slot.is_sound(self) -> Bool {
  claim if @is_scored() { result == @has_three_close_sessions() }

  @spot.score.is_sound(@spot.widest_gap)
}

fn surfed_and_locked(surveys: [Survey]) -> (List<Place>, List<Place>) {
  claim every place in result.0 { surveys.any(it => it.place == place and not it.is_locked) }
  claim every place in result.1 { surveys.any(it => it.place == place and it.is_locked) }
  claim every id: Text {
    result.0.count(it => it.id == id) + result.1.count(it => it.id == id)
      == surveys.count(it => it.place.id == id)
  }

  var surfed = List<Place>(), locked = List<Place>()
  for done, one in surveys {
    invariant every id: Text {
      surfed.count(it => it.id == id) + locked.count(it => it.id == id)
        == surveys[..done].count(it => it.place.id == id)
    }

    if one.is_locked { locked.push(one.place) } else { surfed.push(one.place) }
  }

  (surfed, locked)
}

// Those with no forecast come last, in the order that they came in.
fn by_best_slot(places: [Place], slots: [Slot]) -> List<Place> {
  proved require has_best_first(slots)
  claim is_permutation(result, places) and are_by_best_slot(result, slots)

  places.sorted_by(place => slots.find_where(it => it.spot.place.id == place.id) else slots.size)
}
