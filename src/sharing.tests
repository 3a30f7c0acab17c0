import ./testing/samples { day, surf }

fn session(id: Str, author_id: Str, spot_id: Str, date: Str) -> Session {
  Session { id, author_id, details: surf(spot_id, date: date), logged_at: Moment.epoch() }
}

test "a session counts until the day before its anniversary" {
  expect is_in_past_year(day("2026-01-09"), day(each("2026-01-09", "2027-01-08")))
  expect not is_in_past_year(day("2026-01-09"), day(each("2026-01-08", "2027-01-09", "2028-01-01")))
  expect last_open_day(day("2028-02-29")) == day("2029-02-28")
  expect last_open_day(day("2027-03-01")) == day("2028-02-29")
  expect last_open_day(day("2027-01-01")) == day("2027-12-31")
}

test "the last day that a member is told of is the last that works" {
  for date in day("2026-01-01").through(day("2029-12-31")) {
    last = last_open_day(date)
    expect is_in_past_year(date, last) and not is_in_past_year(date, last.plus_days(1) else never)
  }
}

test "a recent session opens its own break, for its own author" {
  today = day("2027-03-01")
  sessions = [
    session("ann-old", "ann", "point", "2020-05-05"),
    session("ann-new", "ann", "point", "2026-03-02"),
    session("bo-old", "bo", "point", "2026-03-01"),
    session("bo-reef", "bo", "reef", "2027-02-01"),
    session("cy-reef", "cy", "reef", "2027-02-01"),
  ]

  expect visible(sessions, "point", "ann", today).map(it => it.id)
    == ["ann-old", "ann-new", "bo-old"]
  expect visible(sessions, "point", "bo", today).map(it => it.id) == ["bo-old"]
  expect visible(sessions, "point", "cy", today).is_empty()

  expect standing(sessions[..3], "ann", today) == :open(today)
  expect standing(sessions[..3], "bo", today) == :lapsed(day("2026-03-01"))
  expect standing(sessions[..3], "cy", today) == :locked
}
