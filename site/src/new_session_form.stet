// The form for a new session, which fills in from the day sheet the conditions that nobody has
// supplied. from_sheet.stet works out what to fill in and what to say, and this file decides when.
import drafts
import editing { Draft }
import form_state
import locale
import router
import time { Date }
import widgets/toasts
import ../../src/plans
import ../../src/sessions { SessionDetails }
import ../../src/sheets { DayWindows }
import ../../src/spots { ListedSpot }
import ./from_sheet
import ./pickers { RatingPicker }
import ./session_fields { ConditionFields, DateAndTimeFields, NoteField, Part, SpotField }
import ./wording

// ## Working around Stet's drafts
//
// 1. Any change that code makes to a draft counts as the member's, and is kept on the device. So an
//    untouched form gets the sheet's conditions by its preset. Stet ignores a new preset once the
//    member has begun, so from then on the same conditions are written to the draft.
// 2. Autosave may pair a draft with a newer preset than it began with, and at a reload that would
//    replace an entry which matched the old one. So the preset stays as it was when they began.
// 3. Stet sends no event when it starts a form over, or puts an unsaved one back. So the form
//    remembers its draft as it last saw it, and `situation_of` tells what else has changed it.
// 4. Stet stops following the preset of a form that another tab has taken. So a form that starts
//    over is replaced by a new one.

data Begun { preset: Draft<SessionDetails>, last_seen: Draft<SessionDetails> }

type Situation = untouched | taking_new_preset | being_entered | put_back | started_over

fn situation_of(
  draft: Draft<SessionDetails>,
  preset: Draft<SessionDetails>,
  begun: Begun?,
  is_dirty: Bool,
) -> Situation {
  if draft == begun?.last_seen { return :being_entered }
  if draft == preset {
    return if begun is none { :untouched } else { :started_over }
  }

  if is_dirty { :put_back } else { :taking_new_preset }
}

// `suggested` has the club's date and time, and whatever a link has supplied.
pub view NewSessionForm(
  suggested: Draft<SessionDetails>,
  todays_windows: DayWindows,
  all_spots: [ListedSpot],
) {
  var restarts = 0

  <Form
    key={@restarts}
    suggested={suggested}
    todays_windows={todays_windows}
    all_spots={all_spots}
    on.start_over={@restarts += 1}
  />
}

// ## The form

view Form(
  suggested: Draft<SessionDetails>,
  todays_windows: DayWindows,
  all_spots: [ListedSpot],
  on.start_over,
) {
  // Each part follows the sheet, unless a link, the member or an unsaved form has supplied it.
  var supplied = Set<Part>()
  live linked = from_sheet.entered(suggested)
  live unlinked = Part.all.filter(part => not @linked.has(part))
  live following = @unlinked.filter(part => not @supplied.has(part))

  var begun: Begun? = none
  live preset = @begun?.preset
    else from_sheet.filled(suggested, @unlinked, from_sheet.window_for(suggested, todays_windows))
  var draft = Draft<SessionDetails>.blank().preset((edit new) => { new = copy @preset })
  live is_dirty = form_state.is_dirty("new-session")

  live is_dated_today = @draft.date.value() == todays_windows.date
  live asked = Server.sheets.windows_on(@draft.date.value())
  live window =
    from_sheet.window_for(@draft, if @is_dated_today { some(todays_windows) } else { @asked })

  fn note_change() { @begun = Begun { preset: @preset, last_seen: @draft } }

  // Choosing what's already there begins the form without changing it.
  fn choose(part: Part) {
    @supplied.add(part)
    note_change()
  }

  fn let_go_of_cleared_parts() {
    @supplied.retain(part => from_sheet.entered(@draft).has(part))
  }

  task follow_sheet {
    restart on @draft, @begun, @window, @is_dirty

    match situation_of(@draft, @preset, @begun, @is_dirty) {
      :untouched | :taking_new_preset => return
      :started_over => return on.start_over()
      :put_back => @supplied = Set.of(from_sheet.entered(@draft))
      :being_entered => {}
    }

    // A link's parts stay, even if the address later loses them.
    for part in @linked { @supplied.add(part) }
    @draft = from_sheet.filled(@draft, @following, @window)
    note_change()
  }

  <form
    id="new-session"
    class="card"
    edits={edit @draft}
    key={1}
    on.input={note_change()}
    on.change={note_change()}
    on.submit={
      spot_id = @draft.spot_id.text()
      _ = await Server.sessions.log(form)
      toasts.show("Session logged.", kind: :success)
      router.replace("/breaks/{spot_id}")
    }
  >
    <drafts.Autosave name="session"/>
    <SpotField spot_id={edit @draft.spot_id} all_spots={all_spots}/>
    <DateAndTimeFields details={edit @draft} on.input={let_go_of_cleared_parts()}/>
    if @is_dated_today { <SheetWarning date={todays_windows.date}/> }
    <p class="muted from-sheet" role="status">{from_sheet.hint(@draft, @following, @window)}</p>
    <ConditionFields sea={edit @draft.conditions} on.choose={choose(value)}/>

    // This is below the conditions, so that it doesn't move them as it comes and goes.
    <p class="alert difference" role="status">{from_sheet.difference(@draft, @window)}</p>
    <RatingPicker chosen={edit @draft.rating}/>
    <NoteField note={edit @draft.note}/>
    <footer><button class="primary">"Log session"</button></footer>
  </form>
}

// This asks for the plan itself, so it can't tell a member anything that their plan doesn't.
view SheetWarning(date: Date) {
  live planned = Server.plans.on_day(date)

  if @planned?.plan?.so_far is some(latest) and latest.disputed is not none {
    <p class="alert warning may-be-out" role="status">
      <span>
        <strong>"The sheet may be out."</strong>
        " The latest session, at {locale.time(latest.time)}, had "
        "{wording.swell_and_wind(latest.swell, latest.wind)}."
      </span>
    </p>
  }
}
