// These tests break each rule in `State.rules` on purpose. The mutations never do, so nothing else
// would notice if a rule were weakened or removed.

import ./testing/samples { day, surf, usual_sheet }

fn session_by(author_id: Str, details: SessionDetails) -> Private<LogEntry> {
  Private(author_id, LogEntry { details, logged_at: Moment.epoch() })
}

fn spot_called(name: Str) -> Spot { Spot { details: SpotDetails { name } } }

fn sheet_by(saved_by: Str) -> SavedSheet {
  SavedSheet { entries: usual_sheet(), saved_by, revision: "1" }
}

fn sample_state() -> State {
  var sample = State {}
  sample.names.insert("cy", "Cy")
  sample.names.insert("admin", "Admin")
  sample.spots.insert("point", spot_called("The Point"))
  sample.spots.insert("cove", spot_called("Cove"))
  sample.spots.insert("reef", Spot { ..spot_called("The Reef"), is_retired: true })
  sample.sessions.insert("1", session_by("ann", surf("point")))
  sample.sessions.insert("spare", session_by("ann", surf("point", date: "2026-03-02")))
  sample.sessions.insert("old", session_by("ann", surf("reef", date: "2024-10-31")))
  sample.sessions.insert("last", session_by("cy", surf("point")))
  sample.take_backs.insert(("point", "cy"), day("2027-02-20"))
  sample.sheets.insert(day("2027-02-28"), sheet_by("cy"))
  sample.sheets.insert(day("2027-03-01"), sheet_by("cy"))
  sample.sheet_removals.insert(day("2027-03-01"), 2)
  sample
}

// Returns whether the rules let `user_id` make this edit to the sample.
fn is_allowed(user_id: Str, role: Role = :member, make_edit: fn(edit State)) -> Bool {
  before = sample_state()
  noon_in_sydney = time.parse("2027-03-01T12:00:00+11:00") else panic("that's a time")
  var after = copy before, tx = saved_state.fake_tx(user_id, noon_in_sydney, role.rank())
  make_edit(edit after)
  saved_state.run_rules(before, after, edit tx)
  tx.broken_rule is none
}

test "only a captain can set someone else's name" {
  expect is_allowed("ann", db => db.names.put("ann", "Ann"))
  expect not is_allowed("bo", db => db.names.put("ann", "Ann"))
  expect is_allowed("bo", :captain, db => db.names.put("ann", "Ann"))
}

test "each member is given a name of their own" {
  name = each("c Y", "You", "y\u{200b}ou", "\u{3164}", "Admin")
  expect not is_allowed("ann", db => db.names.put("ann", name))
  expect not is_allowed("admin", :admin, db => db.names.put("ann", name))
  expect not is_allowed("admin", :admin, db => db.names.put("admin", "Cy"))
  expect is_allowed("cy", db => db.names.put("cy", "c Y"))
  expect is_allowed("second", :admin, db => db.names.put("second", "Admin"))
}

test "only a captain changes the list of breaks" {
  id = each("point", "new")
  expect is_allowed("cap", :captain, db => db.spots.put(id, spot_called("Bombie")))
  expect not is_allowed("ann", db => db.spots.put(id, spot_called("Bombie")))
}

test "a break is never deleted" {
  expect not is_allowed("cap", :admin, db => db.spots.remove("point"))
}

test "each break is given a name of its own" {
  (id, name) = (each("reef", "new"), each("thepoint", "The\u{a0}Point", "\u{200b}"))
  expect not is_allowed("cap", :captain, db => db.spots.put(id, spot_called(name)))
  expect is_allowed("cap", :captain, db => db.spots.put(id, spot_called("North Point")))
  expect is_allowed("cap", :captain, db => db.spots.put("point", spot_called("thepoint")))
}

test "only a captain sets the time zone" {
  expect is_allowed("cap", :captain, db => { db.region = :perth })
  expect not is_allowed("ann", db => { db.region = :perth })
}

test "only its author logs, changes or deletes a session" {
  (id, later) = (each("1", "2"), surf("point", at: "09:00"))
  expect is_allowed("ann", db => db.sessions.put(id, session_by("ann", later)))
  expect not is_allowed("bo", :admin, db => db.sessions.put(id, session_by("ann", later)))
  expect not is_allowed("bo", :admin, db => db.sessions.put("1", session_by("bo", later)))
  expect is_allowed("ann", db => db.sessions.remove("1"))
  expect not is_allowed("bo", :admin, db => db.sessions.remove("1"))
}

test "a session is only added to a break that's in use" {
  session = session_by("ann", surf(each("reef", "nowhere"), at: "09:00"))
  expect not is_allowed("ann", db => db.sessions.put(each("1", "2"), session))
}

test "a session at a retired break isn't given a later date" {
  later = session_by("ann", surf("reef", date: "2024-11-01"))
  expect not is_allowed("ann", db => db.sessions.put("old", later))
  no_later = session_by("ann", surf("reef", date: each("2024-10-30", "2024-10-31"), at: "09:00"))
  expect is_allowed("ann", db => db.sessions.put("old", no_later))
}

test "a session isn't logged before it starts" {
  id = each("1", "2")
  expect is_allowed("ann", db => db.sessions.put(id, session_by("ann", surf("point", at: "12:00"))))
  expect not is_allowed(
    "ann",
    db => db.sessions.put(id, session_by("ann", surf("point", at: "12:01"))),
  )
}

test "closing a break by taking a session back is recorded" {
  corrected = each(none, surf("point", date: "2026-03-01"), surf("cove"))
  for is_recorded in [false, true] {
    expect is_recorded == is_allowed("cy", db => {
      if corrected is some(details) {
        db.sessions.put("last", session_by("cy", details))
      } else {
        db.sessions.remove("last")
      }

      if is_recorded { db.take_backs.put(("point", "cy"), day("2027-03-01")) }
    })
  }
}

test "a take-back is its member's own, and is never erased or backdated" {
  expect not is_allowed("cy", db => db.take_backs.remove(("point", "cy")))
  expect not is_allowed("cy", db => db.take_backs.put(("point", "cy"), day("2027-02-19")))
  expect not is_allowed("cap", :admin, db => db.take_backs.put(("point", "ann"), day("2027-03-01")))
}

fn remove_and_count(edit db: State, date: Str, count: Int = 3) {
  db.sheets.remove(day(date))
  db.sheet_removals.put(day(date), count)
}

test "only the sheets for today and the next six days change" {
  inside = day(each("2027-03-01", "2027-03-07"))
  expect is_allowed("ann", db => db.sheets.put(inside, sheet_by("ann")))
  expect is_allowed("ann", db => remove_and_count(edit db, "2027-03-01"))
  outside = day(each("2027-02-28", "2027-03-08"))
  expect not is_allowed("ann", :admin, db => db.sheets.put(outside, sheet_by("ann")))
  expect not is_allowed("ann", :admin, db => remove_and_count(edit db, "2027-02-28"))
}

test "a sheet names whoever last saved it" {
  changed = SavedSheet { ..sheet_by("cy"), revision: "2" }
  expect not is_allowed("ann", :admin, db => db.sheets.put(day("2027-03-01"), changed))
}

test "each removal of a sheet is counted for good" {
  expect not is_allowed("ann", :admin, db => remove_and_count(edit db, "2027-03-01", count: 2))
  expect not is_allowed("ann", :admin, db => db.sheet_removals.put(day("2027-03-01"), 1))
  expect not is_allowed("ann", :admin, db => db.sheet_removals.remove(day("2027-03-01")))
}

test "a sheet never changes a session or opens a break" {
  is_new_session = each(true, false)
  for has_sheet in [false, true] {
    expect has_sheet != is_allowed("ann", :captain, db => {
      if has_sheet { db.sheets.put(day("2027-03-01"), sheet_by("ann")) }
      if is_new_session {
        db.sessions.put("2", session_by("ann", surf("cove", at: "09:00")))
      } else {
        db.region = :perth
      }
    })
  }
}

test "the store itself refuses a repeated start, should a mutation forget to look" {
  db = sample_state()
  expect db.sessions.has_conflict("2", session_by("ann", surf("reef")))
  expect not db.sessions.has_conflict("2", session_by("bo", surf("point")))
}
