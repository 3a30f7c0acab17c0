// The screens for logging a session, and for correcting or deleting one.
import calls { CallError, Edit }
import drafts
import editing { Draft }
import router
import widgets/dialog
import ../../share/conditions { Swell, Tide, Wind }
import ../../share/take_backs { would_close }
import ../../src/club
import ../../src/sessions { SessionDetails }
import ../../src/sheets
import ../../src/spots
import ./layout { Shell }
import ./new_session_form { NewSessionForm }
import ./pickers { RatingPicker }
import ./session_fields { ConditionFields, DateAndTimeFields, NoteField, SpotField }
import ./wording

// A link can fill in the break and the conditions. The day's sheet fills in those that it doesn't.
view LogScreen(
  spot: Text = "",
  swell: Swell? = none,
  wind: Wind? = none,
  tide: Tide? = none,
) at "/log" in Shell {
  live all_spots = await Server.spots.list()
  live now = await Server.club.clock()
  live todays_windows = await Server.sheets.windows_on(none)
  live in_use = @all_spots.filter(it => not it.is_retired)
  live suggested = Draft<SessionDetails>.blank().preset((edit new) => {
    new.date.set(@now.date)
    new.time.set(@now.time)
    if @in_use.any(it => it.id == spot) { new.spot_id.set(spot) }
    if swell is some(given) { new.conditions.swell.set(given) }
    if wind is some(given) { new.conditions.wind.set(given) }
    if tide is some(given) { new.conditions.tide.set(given) }
  })

  <title>"Log a session"</title>
  <div class="session-form flow">
    <hgroup>
      <h1>"Log a session"</h1>
      <p>
        "It opens that break's ratings to you for a year from the day that you surfed. The bad days count as much as the good."
      </p>
    </hgroup>
    if @in_use.is_empty() {
      <p class="empty">"There's nowhere to log one until the captain adds a break."</p>
    } else {
      <NewSessionForm
        suggested={@suggested}
        todays_windows={@todays_windows}
        all_spots={@all_spots}
      />
    }
  </div>
}

view EditScreen(id: Text) at "/logbook/{id}" in Shell {
  live session = await Server.sessions.own(id)
  live all_spots = await Server.spots.list()
  live decision = calls.deciding_on(@session)
  var draft = Draft.of(@session.details)

  fn delete() {
    warning = await Server.sessions.warning_before_delete(id)
    if await dialog.confirm(
      "Delete this session?",
      detail: warning else "",
      accept: "Delete it",
      is_destructive: true,
    ) {
      await Server.sessions.delete(@decision.seen, must_stay_open: warning is none) catch e {
        if not await agrees_to_close(e, "Delete it anyway") { return }
        await Server.sessions.delete(@decision.seen)
      }

      router.replace("/logbook")
    }
  }

  fn save(change: Edit<SessionDetails>) {
    await Server.sessions.update(id, change, must_stay_open: true) catch e {
      if not await agrees_to_close(e, "Save anyway") { return }
      await Server.sessions.update(id, change)
    }

    router.return_to("/logbook")
  }

  <title>"Edit a session"</title>
  <div class="session-form flow">
    <div class="row">
      <h1>"Edit a session"</h1>
      <button class="ghost danger end" on.click={await delete()}>"Delete"</button>
    </div>
    <form class="card" edits={edit @draft} key={id} on.submit={await save(form)}>
      <drafts.Autosave name="session"/>
      <SpotField spot_id={edit @draft.spot_id} all_spots={@all_spots}/>
      <DateAndTimeFields details={edit @draft}/>
      <ConditionFields sea={edit @draft.conditions}/>
      <RatingPicker chosen={edit @draft.rating}/>
      <NoteField note={edit @draft.note}/>
      <footer>
        <button
          type="button"
          on.click={
            form.reset()
            router.return_to("/logbook")
          }
        >
          "Cancel"
        </button>
        <button class="primary">"Save"</button>
      </footer>
    </form>
  </div>
}

// Asks whether to go ahead with a change that would close a break. Any other refusal is passed on.
fn agrees_to_close(refusal: CallError, accept: Str) -> Bool {
  if refusal.code != would_close { fail refusal }
  await dialog.confirm(
    "Take this session back?",
    detail: refusal.message,
    accept: accept,
    is_destructive: true,
  )
}
