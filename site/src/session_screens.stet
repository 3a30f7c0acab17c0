// The screens for logging a session, and for correcting or deleting one.
import calls { CallError, Edit }
import drafts
import editing { Draft }
import form_state
import locale
import router
import time { Date }
import widgets/dialog
import widgets/toasts
import ../../share/conditions { Swell, Tide, Wind }
import ../../share/take_backs { would_close }
import ../../src/club
import ../../src/plans
import ../../src/sessions { SessionDetails }
import ../../src/sheets { DayWindows }
import ../../src/spots { ListedSpot }
import ./from_sheet { Part }
import ./layout { Field, Shell }
import ./pickers { Compass, RatingPicker, TideChoice, Tides, WindChoice }
import ./wording

// A link can fill in the break and the conditions. The day's sheet fills in those that it doesn't.
view LogScreen(
  spot: Text = "",
  swell: Swell? = none,
  wind: Wind? = none,
  tide: Tide? = none,
) at "/log" in Shell {
  live all_spots = await Server.spots.list()
  live now = await Server.club.clock()
  live today = await Server.sheets.windows_on(none)
  live in_use = @all_spots.filter(it => not it.is_retired)
  live suggested = Draft<SessionDetails>.blank().preset((edit new) => {
    new.date.set(@now.date)
    new.time.set(@now.time)
    if @in_use.any(it => it.id == spot) { new.spot_id.set(spot) }
    if from_sheet.window_at(@today, @now.date, @now.time) is some(window) {
      new.conditions.set(window.conditions)
    }

    if swell is some(given) { new.conditions.swell.set(given) }
    if wind is some(given) { new.conditions.wind.set(given) }
    if tide is some(given) { new.conditions.tide.set(given) }
  })

  // A form that starts over is replaced by a new one, so that nothing of the old is left.
  var restarts = 0

  <title>"Log a session"</title>
  <div class="session-form flow">
    <hgroup>
      <h1>"Log a session"</h1>
      <p>
        "It opens that break's ratings to you for a year from the day that you surfed. The bad days count as much as the good."
      </p>
    </hgroup>
    if @in_use.is_empty() {
      <p class="empty">"There's nowhere to log one until the captain adds a break."</p>
    } else {
      <NewSessionForm
        key={@restarts}
        suggested={@suggested}
        linked={from_sheet.given(swell, wind, tide)}
        today={@today}
        all_spots={@all_spots}
        on.start_over={@restarts += 1}
      />
    }
  </div>
}

view NewSessionForm(
  suggested: Draft<SessionDetails>,
  linked: List<Part>,
  today: DayWindows,
  all_spots: [ListedSpot],
  on.start_over,
) {
  var start = suggested
  var draft = Draft<SessionDetails>.blank().preset((edit new) => { new = copy @start })

  live filling = from_sheet.filling(
    @draft,
    @start,
    today,
    is_dirty: form_state.is_dirty("new-session"),
    linked: linked,
    on.fill: @draft.conditions = value,
    on.start_over: on.start_over(),
  )

  // The preset has to stay as the form began. Otherwise Stet may put an unsaved form back over a
  // newer one, and replace an entry that matched the old.
  task follow_until_begun {
    run while not @filling.has_begun
    restart on suggested

    @start = suggested
  }

  <form
    id="new-session"
    class="card"
    edits={edit @draft}
    key={1}
    on.input={@filling.note_entry(@draft)}
    on.change={@filling.note_entry(@draft)}
    on.submit={
      spot_id = @draft.spot_id.text()
      _ = await Server.sessions.log(form)
      toasts.show("Session logged.", kind: :success)
      router.replace("/breaks/{spot_id}")
    }
  >
    <drafts.Autosave name="session"/>
    <SessionFields
      details={edit @draft}
      all_spots={all_spots}
      hint={@filling.hint}
      difference={@filling.difference}
      on.move={@filling.follow_start()}
      on.choose={@filling.keep(value)}
    >
      view warning() {
        if @draft.date.value() == today.date { <SheetWarning date={today.date}/> }
      }
    </SessionFields>
    <footer><button class="primary">"Log session"</button></footer>
  </form>
}

// This asks for the plan itself, so it can't tell a member anything that their plan doesn't.
view SheetWarning(date: Date) {
  live planned = Server.plans.on_day(date)

  if @planned?.plan?.so_far is some(latest) and latest.disputed is not none {
    <p class="alert warning may-be-out" role="status">
      <span>
        <strong>"The sheet may be out."</strong>
        " The latest session, at {locale.time(latest.time)}, had "
        "{wording.swell_and_wind(latest.swell, latest.wind)}."
      </span>
    </p>
  }
}

view EditScreen(id: Text) at "/logbook/{id}" in Shell {
  live session = await Server.sessions.own(id)
  live all_spots = await Server.spots.list()
  live decision = calls.deciding_on(@session)
  var draft = Draft.of(@session.details)

  fn delete() {
    warning = await Server.sessions.warning_before_delete(id)
    if await dialog.confirm(
      "Delete this session?",
      detail: warning else "",
      accept: "Delete it",
      is_destructive: true,
    ) {
      await Server.sessions.delete(@decision.seen, must_stay_open: warning is none) catch e {
        if not await agrees_to_close(e, "Delete it anyway") { return }
        await Server.sessions.delete(@decision.seen)
      }

      router.replace("/logbook")
    }
  }

  fn save(change: Edit<SessionDetails>) {
    await Server.sessions.update(id, change, must_stay_open: true) catch e {
      if not await agrees_to_close(e, "Save anyway") { return }
      await Server.sessions.update(id, change)
    }

    router.return_to("/logbook")
  }

  <title>"Edit a session"</title>
  <div class="session-form flow">
    <div class="row">
      <h1>"Edit a session"</h1>
      <button class="ghost danger end" on.click={await delete()}>"Delete"</button>
    </div>
    <form class="card" edits={edit @draft} key={id} on.submit={await save(form)}>
      <drafts.Autosave name="session"/>
      <SessionFields details={edit @draft} all_spots={@all_spots}/>
      <footer>
        <button
          type="button"
          on.click={
            form.reset()
            router.return_to("/logbook")
          }
        >
          "Cancel"
        </button>
        <button class="primary">"Save"</button>
      </footer>
    </form>
  </div>
}

// Asks whether to go ahead with a change that would close a break. Any other refusal is passed on.
fn agrees_to_close(refusal: CallError, accept: Str) -> Bool {
  if refusal.code != would_close { fail refusal }
  await dialog.confirm(
    "Take this session back?",
    detail: refusal.message,
    accept: accept,
    is_destructive: true,
  )
}

// `on.move` says that the member has changed the date or the time. `on.choose` says that they've
// entered one of the conditions, even as it already was.
view SessionFields(
  edit details: Draft<SessionDetails>,
  all_spots: [ListedSpot],
  hint: Str = "",
  difference: Str = "",
  warning: view() = view() {},
  on.move,
  on.choose: Part,
) {
  // A break stays on offer if it's retired once it has been chosen, so the server can say why not.
  live choices = all_spots.filter(it => not it.is_retired or it.id == @details.spot_id.text())

  <div>
    <label>
      "Break"
      <select value={edit @details.spot_id} required>
        <option value="">"Choose a break"</option>
        for spot in @choices { <option value={spot.id}>{spot.details.name}</option> }
      </select>
    </label>
  </div>
  <div class="pair">
    <Field label="Date" type="date" value={edit @details.date} on.input={on.move()} required/>
    <Field
      label="Paddled out at"
      type="time"
      value={edit @details.time}
      on.input={on.move()}
      required
    />
  </div>
  warning()
  <p class="muted from-sheet" role="status">{hint}</p>
  <div class="pair wraps">
    <div class="stack">
      <Field
        label="Swell in metres"
        inputmode="decimal"
        placeholder="As forecast, such as 1.5"
        value={edit @details.conditions.swell}
        on.input={on.choose(:swell)}
        required
      />
      <Tides>
        for tide in Tide.all {
          <TideChoice
            tide={tide}
            checked={edit @details.conditions.tide}
            on.click={on.choose(:tide)}
            on.change={on.choose(:tide)}
          />
        }
      </Tides>
    </div>
    <Compass>
      for wind in Wind.all {
        <WindChoice
          wind={wind}
          checked={edit @details.conditions.wind}
          on.click={on.choose(:wind)}
          on.change={on.choose(:wind)}
        />
      }
    </Compass>
  </div>

  // This is below the conditions, so that it doesn't move them as it comes and goes.
  <p class="alert difference" role="status">{difference}</p>
  <RatingPicker chosen={edit @details.rating}/>
  <div>
    <label>
      "Note"
      <textarea
        value={edit @details.note}
        placeholder="The banks, the crowd, the board you wished you'd brought"
      ></textarea>
    </label>
  </div>
}
