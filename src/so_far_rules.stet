// What the claims on a `SoFar` mean, in terms of the saved rows. None of this runs.
part of so_far

// It counts just today's sessions that the member may see, and describes one that none is newer
// than. It's none just if there are none.
pub spec fn is_true(so_far: SoFar?, db: State, member_id: Str, now: Moment) -> Bool {
  shown = so_far
    else return every session: Session { not is_seen_today(session, db, member_id, now) }
  any seen: List<Session> {
    are_all_seen_today(seen, db, member_id, now)
      and shown.count == seen.size
      and any latest in seen {
        shown.time == latest.details.time
          and shown.swell == latest.details.conditions.swell
          and shown.wind == latest.details.conditions.wind
          and every other in seen { not matching.is_newer(other, latest) }
      }
  }
}

spec fn are_all_seen_today(seen: [Session], db: State, member_id: Str, now: Moment) -> Bool {
  every session: Session {
    seen.count(it => it == session)
      == if is_seen_today(session, db, member_id, now) { 1 } else { 0 }
  }
}

// Its break may be retired.
spec fn is_seen_today(session: Session, db: State, member_id: Str, now: Moment) -> Bool {
  access.may_see(db, member_id, session, now)
    and session.details.date == club_time.at(db.region, now).date
    and db.spots.row(session.details.spot_id) is not none
}

// It warns just if what it shows disagrees with the sheet for its own hour, and then gives what the
// sheet has for that hour.
pub spec fn SoFar.warns_rightly(self, sheet: DaySheet) -> Bool {
  if not (5 <= @time.hour < 19) { return @disputed is none }
  expected = windows.conditions_at(sheet, @time.hour)
  disagrees = @wind != expected.wind or (@swell.units - expected.swell.units).abs() >= 5
  window = @disputed else return not disagrees
  disagrees and window.holds(@time.hour) and window.conditions == expected
}
