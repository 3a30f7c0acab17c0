// What the day sheet fills in on a new session's form, and what the form says about that.
import editing { Draft }
import locale
import ../../share/conditions { Conditions }
import ../../share/day_sheets { Window }
import ../../src/sessions { SessionDetails }
import ../../src/sheets { DayWindows }
import ./session_fields { Part }
import ./wording

// Finds the window that holds the draft's date and time. `day` is none until it has been fetched.
pub fn window_for(draft: Draft<SessionDetails>, day: DayWindows?) -> Window? {
  (known, at) = (try day, try draft.time.value())
  if draft.date.value() != known.date { return none }
  known.windows.first_where(window => window.holds(at.hour))
}

// Returns the parts whose fields have something in them, even if it can't be read.
pub fn entered(draft: Draft<SessionDetails>) -> List<Part> {
  Part.all.filter(part => match part {
    :swell => not draft.conditions.swell.text().is_blank()
    :wind => draft.conditions.wind.value() is not none
    :tide => draft.conditions.tide.value() is not none
  })
}

// With no window, the parts that follow the sheet are emptied.
pub fn filled(
  take draft: Draft<SessionDetails>,
  following: [Part],
  window: Window?,
) -> Draft<SessionDetails> {
  from = if window is some(held) { Draft.of(held.conditions) } else { Draft<Conditions>.blank() }
  for part in following {
    match part {
      :swell => draft.conditions.swell = from.swell
      :wind => draft.conditions.wind = from.wind
      :tide => draft.conditions.tide = from.tide
    }
  }

  draft
}

// It goes by what the form has, so it never names a part that isn't the sheet's.
pub fn hint(draft: Draft<SessionDetails>, following: [Part], window: Window?) -> Text {
  held = window else return ""
  parts = following.filter(part => is_same(part, draft.conditions, held.conditions) == true)
  if parts.is_empty() { return "" }
  names = locale.list(parts.map(part => Text(part.name)))
  "Filled in from the day sheet for {wording.window(held)}: {names}."
}

pub fn difference(draft: Draft<SessionDetails>, window: Window?) -> Text {
  held = window else return ""
  if not Part.all.any(part => is_same(part, draft.conditions, held.conditions) == false) {
    return ""
  }

  sea = wording.swell_wind_and_tide(held.conditions)
  "The sheet has {sea} for {wording.window(held)}, which differs from what's above."
}

// It's none if the part's field is empty or can't be read.
fn is_same(part: Part, shown: Draft<Conditions>, sea: Conditions) -> Bool? {
  match part {
    :swell => shown.swell.value().map(it => it == sea.swell)
    :wind => shown.wind.value().map(it => it == sea.wind)
    :tide => shown.tide.value().map(it => it == sea.tide)
  }
}
