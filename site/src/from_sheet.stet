// Filling in a new session's conditions from the day sheet, without replacing anyone's own.
import drafts
import editing { Draft }
import locale
import time { Date, TimeOfDay }
import ../../share/conditions { Conditions, Swell, Tide, Wind }
import ../../share/day_sheets { Window }
import ../../src/sessions { SessionDetails }
import ../../src/sheets { DayWindows }
import ./wording

pub type Part = swell | wind | tide

// With no conditions, the parts are emptied.
pub data Fill { parts: List<Part>, conditions: Conditions? }

pub fn window_at(day: DayWindows, date: Date, at: TimeOfDay) -> Window? {
  if day.date != date { return none }
  day.windows.first_where(window => window.holds(at.hour))
}

// Until the member has begun, the form's preset does the filling, since anything else would count
// as their edit and be kept on the device. From then on, this does.
pub helper filling(
  draft: Draft<SessionDetails>,
  today: DayWindows,
  is_dirty: Bool,
  linked: List<Part>,
  on.fill: Fill,
) {
  // The parts that the member, a link or an unsaved form supplied.
  var kept = List<Part>()
  var restored_id: Text? = none
  var moves = 0

  live asked = Server.sheets.windows_on(draft.date.value())
  live day = if draft.date.value() == today.date { some(today) } else { @asked }

  live window = match (@day, draft.date.value(), draft.time.value()) {
    (some(known), some(date), some(at)) => window_at(known, date, at)
    else => none
  }

  live following = Part.all.filter(part => not @kept.has(part) and not linked.has(part))
  live shown_id = if is_dirty { drafts.all.first_where(is_back_in_form)?.id } else { none }
  live is_discarded = @restored_id is some(id) and not drafts.all.any(it => it.id == id)

  pub live hint: Text = hint_for(@window, @following)

  pub fn keep(part: Part) {
    if not @kept.has(part) { @kept.push(part) }
  }

  // A part that was left blank has nothing to keep.
  pub fn follow_start() {
    @kept.retain(part => entered(draft.conditions).has(part))
    @moves += 1
  }

  fn fill() {
    for part in linked { keep(part) }
    on.fill(Fill { parts: @following, conditions: @window?.conditions })
  }

  // This is a task so that it sees the new date and time.
  task follow_moves {
    restart on @moves

    if @moves > 0 { fill() }
  }

  // A form that's put back has its old date and time a moment before anything says so. That's why
  // this doesn't restart on those.
  task follow_sheet {
    restart on is_dirty, today, @asked, @shown_id, @is_discarded

    if @shown_id is not none and @shown_id != @restored_id {
      (@restored_id, @kept) = (@shown_id, entered(draft.conditions))
    } else if @is_discarded {
      (@restored_id, @kept) = (none, [])
    }

    // Choosing what's already there begins the form without changing it.
    has_begun = is_dirty or not @kept.is_empty()
    if has_begun and @asked is not none { fill() }
  }
}

fn hint_for(window: Window?, filled: [Part]) -> Text {
  held = window else return ""
  if filled.is_empty() { return "" }
  names = locale.list(filled.map(part => Text(part.name)))
  "Filled in from the day sheet for {wording.window(held)}: {names}."
}

fn is_back_in_form(unsaved: drafts.Summary) -> Bool {
  unsaved.has_form
    and unsaved.status is :restored | :checking | :may_be_saved | :not_saved
    and not unsaved.can_continue
    and unsaved.unshown.is_empty()
}

pub fn given(swell: Swell?, wind: Wind?, tide: Tide?) -> List<Part> {
  Part.all.filter(part => match part {
    :swell => swell is not none
    :wind => wind is not none
    :tide => tide is not none
  })
}

fn entered(conditions: Draft<Conditions>) -> List<Part> {
  Part.all.filter(part => match part {
    :swell => not conditions.swell.text().is_blank()
    :wind => conditions.wind.value() is not none
    :tide => conditions.tide.value() is not none
  })
}

pub fn enter(edit draft: Draft<Conditions>, fill: Fill) {
  from = if fill.conditions is some(known) { Draft.of(known) } else { Draft<Conditions>.blank() }
  for part in fill.parts {
    match part {
      :swell => draft.swell = from.swell
      :wind => draft.wind = from.wind
      :tide => draft.tide = from.tide
    }
  }
}
