// The screen where a member enters a day's tide, swell and wind for the whole club.
import calls { Edit, Seen }
import editing { Draft }
import form_state
import icons { Icon }
import locale
import router
import time { Date }
import widgets/dialog
import widgets/toasts
import ../../share/conditions { Wind }
import ../../share/day_sheets { Entries, Line, Turn, end_hour, first_hour, max_lines, max_turns }
import ../../src/club
import ../../src/sheets { ShownSheet }
import ./layout { Field, Shell }
import ./sheet_in_hand { sheet_in_hand }
import ./wording

view SheetScreen(date: Date) at "/sheets/{date}" in Shell {
  live sheet = await Server.sheets.on_day(date)
  live now = await Server.club.clock()

  <title>"Day sheet"</title>
  <div class="sheet flow">
    <hgroup>
      <h1>"Day sheet for {wording.day(date)}"</h1>
      <p class="saved-by">
        if not @sheet.version.has_sheet() { "There's no sheet for this day." }
        if @sheet.saved_by is some(name) { "Last saved by {name}." }
      </p>
    </hgroup>
    if day_sheets.is_in_coming_week(date, @now.date) {
      <SheetForm latest={@sheet}/>
    } else {
      <p class="alert">"Only the sheets for today and the next six days can be changed."</p>
    }
    if @sheet.version.has_sheet() { <AsSaved entries={@sheet.entries}/> }
  </div>
}

view SheetForm(latest: ShownSheet) {
  live date = latest.version.date
  live in_hand = sheet_in_hand(latest, is_dirty: form_state.is_dirty("sheet"))
  var draft = Draft.of(@in_hand.entries else Entries { turns: [], lines: [] })
    .preset((edit new) => {
      if @in_hand.entries is none {
        _ = new.turns.add()
        new.lines.add().from.set(first_hour)
      }
    })

  // This never changes. After a reload, Stet only puts typing back in a form with the same key, and
  // so only if nobody has saved or removed the sheet since it was first drawn.
  var form_key = latest.version

  fn save(change: Edit<Entries>) {
    // allow(unchecked-edit): this version doesn't follow a refresh that the member isn't told of.
    await Server.sheets.save(Seen.of(@in_hand.version), change) catch e {
      await @in_hand.catch_up(e)
      fail e
    }

    toasts.show("The sheet is saved.", kind: :success)
    router.replace("/plan?day={@date}")
  }

  fn remove() {
    detail = "Nobody will have a plan for that day. Sessions that are already logged won't change."
    if await dialog.confirm(
      "Remove this sheet?",
      detail: detail,
      accept: "Remove it",
      is_destructive: true,
    ) {
      // allow(unchecked-edit): this is the same version as in `save`.
      await Server.sheets.remove(Seen.of(@in_hand.version)) catch e {
        await @in_hand.catch_up(e)
        fail e
      }

      router.replace("/plan?day={@date}")
    }
  }

  <form
    id="sheet"
    class="card"
    edits={edit @draft}
    key={@form_key}
    on.input={@in_hand.begin()}
    on.submit={await save(form)}
  >
    <TurnFields turns={edit @draft.turns}/>
    <LineFields lines={edit @draft.lines}/>
    <footer>
      if latest.version.has_sheet() {
        <button type="button" class="ghost danger" on.click={await remove()}>"Remove sheet"</button>
      }
      <button class="primary">"Save sheet"</button>
    </footer>
  </form>
}

view TurnFields(edit turns: Draft<List<Turn>>) {
  fn add() {
    previous = @turns.last()?.tide.value()
    edit added = @turns.add()
    if previous is some(tide) {
      added.tide.set(if tide is :high { :low } else { :high })
    }
  }

  <fieldset name="turns">
    <legend>"Turns of the tide"</legend>
    <small class="muted">"One to four, in order, by the club's clock."</small>
    for i, _ in @turns key i {
      <div class="entry turn">
        <div>
          <label>
            "Tide"
            <select aria-label="Turn {i + 1} tide" value={edit @turns[i].tide} required>
              <option value="">"Choose"</option>
              <option value="low">"Low"</option>
              <option value="high">"High"</option>
            </select>
          </label>
        </div>
        <Field
          label="Time"
          aria-label="Turn {i + 1} time"
          type="time"
          value={edit @turns[i].time}
          required
        />
        <RemoveButton label="Remove turn {i + 1}" on.remove={_ = @turns.remove(i)}/>
      </div>
    }
    <button type="button" class="small" disabled={@turns.size >= max_turns} on.click={add()}>
      <Icon name={icons.plus}/>"Add a turn"
    </button>
  </fieldset>
}

view LineFields(edit lines: Draft<List<Line>>) {
  <fieldset name="lines">
    <legend>"Swell and wind"</legend>
    <small class="muted">"One to six lines, starting at 5 am. Each lasts until the next."</small>
    for i, _ in @lines key i {
      <div class="entry line">
        <div>
          <label>
            "From"
            <select aria-label="Line {i + 1} from" value={edit @lines[i].from} required>
              <option value="">"Choose"</option>
              for hour in first_hour..end_hour {
                <option value="{hour}">{wording.hour(hour)}</option>
              }
            </select>
          </label>
        </div>
        <Field
          label="Swell (m)"
          aria-label="Line {i + 1} swell (m)"
          inputmode="decimal"
          autocomplete="off"
          value={edit @lines[i].swell}
          required
        />
        <div>
          <label>
            "Wind"
            <select aria-label="Line {i + 1} wind" value={edit @lines[i].wind} required>
              <option value="">"Choose"</option>
              for wind in Wind.all { <option value={wind.name}>{wind.short}</option> }
            </select>
          </label>
        </div>
        <RemoveButton label="Remove line {i + 1}" on.remove={_ = @lines.remove(i)}/>
      </div>
    }
    <button
      type="button"
      class="small"
      disabled={@lines.size >= max_lines}
      on.click={_ = @lines.add()}
    >
      <Icon name={icons.plus}/>"Add a line"
    </button>
  </fieldset>
}

// The next row moves up under the pointer, so a double click would otherwise remove that too.
view RemoveButton(label: Str, on.remove) {
  <button
    type="button"
    class="ghost icon"
    aria-label={label}
    on.click={if event.click_count <= 1 { on.remove() }}
  >
    <Icon name={icons.x}/>
  </button>
}

// The form says when someone else has changed a list, but not to what.
view AsSaved(entries: Entries) {
  <section>
    <h2>"As it's saved"</h2>
    <ul class="list as-saved">
      for i, turn in entries.turns key i {
        <li>
          "{if turn.tide is :high { "High" } else { "Low" }} tide at {locale.time(turn.time)}"
        </li>
      }
      for i, line in entries.lines key i {
        <li>"From {wording.hour(line.from)}: {line.swell} m, {line.wind.label.lower_ascii()}"</li>
      }
    </ul>
  </section>
}
