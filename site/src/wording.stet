// How the screens put conditions and ratings into words.
import ../../share/conditions as sea { Conditions, Rating, Swell }
import ../../share/scores { Score }
import ../../src/logbook { ShownSession }
import ../../src/reports { Summary }

pub fn conditions(given: Conditions) -> Text {
  "{given.swell} m, {given.wind.label.lower_ascii()}, {given.tide.name} tide"
}

pub fn swell_difference(swell: Swell, today: Swell) -> Text {
  if swell > today { return "{swell - today} m bigger" }
  if swell < today { return "{today - swell} m smaller" }
  "same size"
}

pub fn average(score: Score) -> Text { "{score.average() else return "–"}" }

// The word for the whole rating that's nearest to the average.
pub fn verdict(score: Score) -> Str {
  tenths = score.average()?.units else return ""
  sea.verdict(Rating.of((tenths + 5) / 10) else panic("an average of ratings is from 1 to 5"))
}

pub fn author(session: ShownSession) -> Text {
  if session.is_mine { "You" } else { session.author }
}

pub fn session_count(summary: Summary) -> Text {
  count = summary.score.count
  if summary.standing is :lapsed(_) { "{count} of your own" } else { count.with_noun("session", "sessions") }
}
