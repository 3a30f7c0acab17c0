// How the screens put conditions and ratings into words.
import locale
import time { Date, Hour }
import ../../share/conditions as sea { Conditions, Swell, Wind }
import ../../share/day_sheets { Window }
import ../../share/scores { Score }
import ../../src/logbook { ShownSession }
import ../../src/reports { Summary }

pub fn conditions(given: Conditions) -> Text {
  "{given.swell} m, {given.wind.label.lower_ascii()}, {given.tide.name} tide"
}

// Such as "1.0 m and a southerly".
pub fn swell_and_wind(swell: Swell, wind: Wind) -> Text { "{swell} m and {a_wind(wind)}" }

// Such as "1.0 m, a southerly and low tide".
pub fn swell_wind_and_tide(given: Conditions) -> Text {
  "{given.swell} m, {a_wind(given.wind)} and {given.tide.name} tide"
}

fn a_wind(wind: Wind) -> Text {
  article = match wind {
    :calm => ""
    :east => "an "
    else => "a "
  }

  "{article}{wind.label.lower_ascii()}"
}

pub fn day(date: Date) -> Text { locale.date(date, :full) }

pub fn hour(at: Hour) -> Text { "{on_clock_face(at)} {half_of_day(at)}" }

pub fn window(span: Window) -> Text {
  is_one_half = half_of_day(span.from) == half_of_day(span.until)
  from = if is_one_half { "{on_clock_face(span.from)}" } else { hour(span.from) }
  "{from} to {hour(span.until)}"
}

// Such as "11am–3pm", where there's little room.
pub fn short_window(span: Window) -> Text { window(span).replace(" to ", "–").replace(" ", "") }

fn on_clock_face(at: Hour) -> Int { (at + 11) % 12 + 1 }

fn half_of_day(at: Hour) -> Str {
  if at < 12 { "am" } else { "pm" }
}

pub fn swell_difference(swell: Swell, wanted: Swell) -> Text {
  if swell > wanted { return "{swell - wanted} m bigger" }
  if swell < wanted { return "{wanted - swell} m smaller" }
  "same size"
}

pub fn average(score: Score) -> Text { "{score.average() else return "–"}" }

pub fn verdict(score: Score) -> Str { sea.verdict(score.nearest_rating() else return "") }

pub fn author(session: ShownSession) -> Text {
  if session.is_mine { "You" } else { session.author }
}

pub fn session_count(summary: Summary) -> Text {
  count = summary.score.count
  if summary.standing is :lapsed(_) {
    "{count} of your own"
  } else {
    count.with_noun("session", "sessions")
  }
}
