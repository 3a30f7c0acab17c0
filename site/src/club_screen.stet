// The captains' screen, where they keep the list of breaks.
import calls
import editing { Draft }
import icons { Icon }
import widgets/dialog
import widgets/toasts
import ../../share/regions { Region }
import ../../src/club
import ../../src/spots { ListedSpot, SpotDetails }
import ./layout { Field, Shell }

view ClubScreen() at "/club" in Shell {
  live all_spots = await Server.spots.to_manage()
  live region = await Server.club.region()
  var is_adding = false

  <title>"Club"</title>
  <header>
    <hgroup><h1>"Club"</h1><p>"Keep the list of breaks that members can rate."</p></hgroup>
    <a class="button" href="/people"><Icon name={icons.users}/>"Members"</a>
    <button class="primary" on.click={@is_adding = true}>
      <Icon name={icons.plus}/>"Add a break"
    </button>
  </header>
  <div class="columns">
    <section class="wide">
      <h2>"Breaks"</h2>
      if @all_spots.is_empty() {
        <p class="empty">"Add the club's first break, and then invite some members."</p>
      }
      <ul class="list">
        for spot in @all_spots { <SpotRow spot={spot}/> }
      </ul>
    </section>
    <RegionForm region={@region}/>
  </div>
  if @is_adding { <NewSpotDialog on.close={@is_adding = false}/> }
}

view RegionForm(region: Region) {
  var draft = Draft.of(region)

  <section>
    <h2>"Time zone"</h2>
    <p class="muted">"This decides when the club's day begins, wherever a member happens to be."</p>
    <form
      edits={edit @draft}
      key={1}
      on.submit={
        await Server.club.set_region(form)
        toasts.show("The time zone is set.", kind: :success)
      }
    >
      <label>
        "The club is in"
        <select value={edit @draft}>
          for choice in Region.all { <option value={choice.name}>{choice.label}</option> }
        </select>
      </label>
      <footer><button>"Set time zone"</button></footer>
    </form>
  </section>
}

view SpotRow(spot: ListedSpot) {
  live name = spot.details.name
  live decision = calls.deciding_on(spot)
  var is_editing = false

  fn retire() {
    detail = "It will get no forecasts or new sessions. What's been logged there is kept."
    if await dialog.confirm("Retire {@name}?", detail: detail, accept: "Retire it") {
      await Server.spots.set_retired(@decision.seen, true)
    }
  }

  <li>
    <div><strong>{@name}</strong><small>{spot.details.description}</small></div>
    if spot.is_retired { <span class="badge">"Retired"</span> }
    <button class="ghost small" aria-label="Edit {@name}" on.click={@is_editing = true}>
      "Edit"
    </button>
    if spot.is_retired {
      <button
        class="ghost small"
        aria-label="Bring back {@name}"
        on.click={await Server.spots.set_retired(@decision.seen, false)}
      >
        "Bring back"
      </button>
    } else {
      <button class="ghost small" aria-label="Retire {@name}" on.click={await retire()}>
        "Retire"
      </button>
    }
    if @is_editing {
      <EditSpotDialog spot={spot} on.close={@is_editing = false}/>
    }
  </li>
}

view NewSpotDialog(on.close) {
  var draft = Draft<SpotDetails>.blank()

  <dialog.Dialog aria-label="New break" on.close={on.close()}>
    <form
      edits={edit @draft}
      key={1}
      on.submit={
        _ = await Server.spots.add(form)
        on.close()
      }
    >
      <h2>"New break"</h2>
      <SpotFields details={edit @draft} on.cancel={on.close()}/>
    </form>
  </dialog.Dialog>
}

view EditSpotDialog(spot: ListedSpot, on.close) {
  var draft = Draft.of(spot.details)

  <dialog.Dialog aria-label="Edit break" on.close={on.close()}>
    <form
      edits={edit @draft}
      key={spot.id}
      on.submit={
        await Server.spots.update(spot.id, form)
        on.close()
      }
    >
      <h2>"Edit break"</h2>
      <SpotFields details={edit @draft} on.cancel={on.close()}/>
    </form>
  </dialog.Dialog>
}

view SpotFields(edit details: Draft<SpotDetails>, on.cancel) {
  <Field label="Name" value={edit @details.name} required autofocus autocomplete="off"/>
  <div>
    <label>
      "Description"
      <textarea
        value={edit @details.description}
        placeholder="Where it is, and what to watch for"
      ></textarea>
    </label>
  </div>
  <footer>
    <button type="button" on.click={on.cancel()}>"Cancel"</button>
    <button class="primary">"Save"</button>
  </footer>
}
