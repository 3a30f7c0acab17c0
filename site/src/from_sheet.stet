// Filling in a new session's conditions from the day sheet, without replacing anyone's own.
import editing { Draft }
import locale
import time { Date, TimeOfDay }
import ../../share/conditions { Conditions, Swell, Tide, Wind }
import ../../share/day_sheets { Window }
import ../../src/sessions { SessionDetails }
import ../../src/sheets { DayWindows }
import ./session_fields { Part }
import ./wording

pub fn window_at(day: DayWindows, date: Date, at: TimeOfDay) -> Window? {
  if day.date != date { return none }
  day.windows.first_where(window => window.holds(at.hour))
}

// Until the member has begun, the form's preset `start` does the filling, since anything else would
// count as their edit and be kept on the device. From then on, this does.
pub helper filling(
  draft: Draft<SessionDetails>,
  start: Draft<SessionDetails>,
  today: DayWindows,
  is_dirty: Bool,
  linked: List<Part>,
  on.fill: Draft<Conditions>,
  on.start_over,
) {
  // The parts that the member, a link or an unsaved form supplied.
  var kept = List<Part>()

  // The draft as the member or this helper last left it. Stet sends no event when it starts the
  // form over or puts an unsaved one back, so that's told by the draft's being something else.
  var left: Draft<SessionDetails>? = none

  live asked = Server.sheets.windows_on(draft.date.value())
  live day = if draft.date.value() == today.date { some(today) } else { @asked }

  live window = match (@day, draft.date.value(), draft.time.value()) {
    (some(known), some(date), some(at)) => window_at(known, date, at)
    else => none
  }

  live following = Part.all.filter(part => not @kept.has(part) and not linked.has(part))

  pub live has_begun: Bool = @left is not none
  pub live hint: Text = hint_for(@window, @following, draft.conditions)
  pub live difference: Text = difference_from(@window, draft.conditions)

  // The form calls this at each of the member's entries.
  pub fn note_entry(entered_so_far: Draft<SessionDetails>) { @left = entered_so_far }

  // Choosing what's already there begins the form without changing it.
  pub fn keep(part: Part) {
    if not @kept.has(part) { @kept.push(part) }
    @left = draft
  }

  // A part that was left blank has nothing to keep.
  pub fn follow_start() { @kept.retain(part => entered(draft.conditions).has(part)) }

  task follow_sheet {
    restart on draft, @left, @window, is_dirty

    if @left != draft {
      if draft == start {
        if @has_begun { on.start_over() }
        return
      }

      // It's an unsaved form that has been put back, unless the preset is just catching up.
      if not is_dirty { return }
      @kept = entered(draft.conditions)
    }

    for part in linked { keep(part) }
    filled = with_parts(draft, @following, @window?.conditions)
    @left = filled
    on.fill(filled.conditions)
  }
}

// It goes by what the form has, so it never names a part that isn't the sheet's.
fn hint_for(window: Window?, following: [Part], shown: Draft<Conditions>) -> Text {
  held = window else return ""
  filled = following.filter(part => is_same(part, shown, held.conditions) == true)
  if filled.is_empty() { return "" }
  names = locale.list(filled.map(part => Text(part.name)))
  "Filled in from the day sheet for {wording.window(held)}: {names}."
}

fn difference_from(window: Window?, shown: Draft<Conditions>) -> Text {
  held = window else return ""
  if not Part.all.any(part => is_same(part, shown, held.conditions) == false) { return "" }
  sea = wording.swell_wind_and_tide(held.conditions)
  "The sheet has {sea} for {wording.window(held)}, which differs from what's above."
}

// It's none if the part's field is empty or can't be read.
fn is_same(part: Part, shown: Draft<Conditions>, sea: Conditions) -> Bool? {
  match part {
    :swell => shown.swell.value().map(it => it == sea.swell)
    :wind => shown.wind.value().map(it => it == sea.wind)
    :tide => shown.tide.value().map(it => it == sea.tide)
  }
}

pub fn given(swell: Swell?, wind: Wind?, tide: Tide?) -> List<Part> {
  Part.all.filter(part => match part {
    :swell => swell is not none
    :wind => wind is not none
    :tide => tide is not none
  })
}

fn entered(conditions: Draft<Conditions>) -> List<Part> {
  Part.all.filter(part => match part {
    :swell => not conditions.swell.text().is_blank()
    :wind => conditions.wind.value() is not none
    :tide => conditions.tide.value() is not none
  })
}

// With no conditions, the parts are emptied.
fn with_parts(
  take draft: Draft<SessionDetails>,
  parts: [Part],
  conditions: Conditions?,
) -> Draft<SessionDetails> {
  from = if conditions is some(known) { Draft.of(known) } else { Draft<Conditions>.blank() }
  for part in parts {
    match part {
      :swell => draft.conditions.swell = from.swell
      :wind => draft.conditions.wind = from.wind
      :tide => draft.conditions.tide = from.tide
    }
  }

  draft
}
