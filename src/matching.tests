import ../share/conditions { Rating, Swell }
import ./state { SessionDetails }
import ./testing/samples { surf }

const wanted = Conditions { swell: 1.5, wind: :west, tide: :mid }

fn session(id: Str, details: SessionDetails, logged_ms: Int = 0) -> Session {
  Session { id, author_id: "ann", details, logged_at: Moment.epoch() + Duration.from_ms(logged_ms) }
}

fn chosen(sessions: [Session]) -> List<Text> { most_similar(sessions, wanted).map(it => it.id) }

test "the three closest in swell are used, whether they were bigger or smaller" {
  sessions = [
    session("far under", surf("point", swell: 0.5)),
    session("over", surf("point", swell: 1.8)),
    session("other wind", surf("point", wind: :south_west)),
    session("under", surf("point", swell: 1.3)),
    session("other tide", surf("point", tide: :high)),
    session("far over", surf("point", swell: 1.9)),
    session("old but exact", surf("point", date: "1999-01-01")),
  ]

  expect chosen(sessions) == ["old but exact", "under", "over"]
  expect chosen(sessions[..3]) == ["over", "far under"]
  expect forecast("point", sessions[2..3], wanted) is none and forecast("point", [], wanted) is none
}

test "a tie goes to the later date, then the later start, and then the one logged later" {
  sessions = [
    session("backdated", surf("point", date: "2027-02-28", at: "18:00", swell: 1.4), logged_ms: 9),
    session("dawn", surf("point", at: "05:00", swell: 1.6), logged_ms: 1),
    session("dawn, logged later", surf("point", at: "05:00", swell: 1.4), logged_ms: 2),
    session("noon", surf("point", at: "12:00", swell: 1.6)),
  ]

  expect chosen(sessions) == ["noon", "dawn, logged later", "dawn"]
  expect chosen(sessions.reversed()) == chosen(sessions)
}

fn rated(spot_id: Str, ratings: [Rating], swell: Swell = 1.5) -> Forecast {
  sessions = ratings.map(rating => session("id", surf(spot_id, swell: swell, rating: rating)))
  forecast(spot_id, sessions, wanted) else panic("they match")
}

test "breaks go by their average, then by how many sessions back it, then by how close those were" {
  forecasts = [
    rated("one four", [4]),
    rated("far fours", [4, 4, 4], swell: 2),
    rated("4.3", [5, 4, 4]),
    rated("close fours", [3, 4, 5]),
    rated("another four", [4]),
    rated("4.5", [4, 5]),
  ]

  expect ranked(forecasts, wanted).map(it => it.spot_id)
    == ["4.5", "4.3", "close fours", "far fours", "one four", "another four"]
}
