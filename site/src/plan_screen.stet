// The screen where a member picks a day, and sees where and when to surf on it.
import icons { Icon }
import locale
import time { Date }
import widgets/dialog
import widgets/tabs
import ../../share/day_sheets { Window, days_ahead }
import ../../src/club
import ../../src/forecasts { Place }
import ../../src/plans { Plan, Slot }
import ../../src/so_far { SoFar }
import ./layout { Shell }
import ./marks { WindArrow }
import ./outlook { OneForecast, OtherPlaces }
import ./wording

view PlanScreen(edit day: Date? = none) at "/plan" in Shell {
  live planned = await Server.plans.on_day(@day)
  live now = await Server.club.clock()
  live date = @planned.date
  live can_change_sheet = day_sheets.is_in_coming_week(@date, @now.date)

  <title>"Your plan"</title>
  <h1>"Plan for {wording.day(@date)}"</h1>
  <tabs.Tabs
    id="days"
    class="days"
    aria-label="Day"
    items={days_to_pick(@now.date, @date)}
    selected={@day else @date}
    on.select={@day = value}
  >
    view label(one) {
      <small>
        if one == @now.date { "Today" } else { {locale.date(one, :short_weekday)} }
      </small>
      " {one.day}"
    }
  </tabs.Tabs>
  <tabs.Panel id="days" class="stack">
    if @planned.plan is some(plan) {
      <PlanView plan={plan} date={@date} key={@date}/>
      <p>
        <a class="button" href="/sheets/{@date}">
          if @can_change_sheet { "Correct the day sheet" } else { "See the day sheet" }
        </a>
      </p>
    } else {
      <div class="empty">
        <p>"There's no sheet for this day."</p>
        if @can_change_sheet {
          <a class="button primary" href="/sheets/{@date}">"Enter the day sheet"</a>
        }
      </div>
    }
  </tabs.Panel>
}

// An old link, or a screen that's been open overnight, may be showing a day outside the week.
fn days_to_pick(today: Date, shown: Date) -> List<Date> {
  week = today.through(today.plus_days(days_ahead) else panic("it isn't the year 9999"))
  if week.has(shown) { week } else { (week + [shown]).sorted_by(date => date.day_number()) }
}

view PlanView(plan: Plan, date: Date) {
  // This has a break's id and a window's first hour, so that the forecast follows any change.
  var chosen: (Text, Int)? = none

  fn choose(slot: Slot) { @chosen = (slot.spot.place.id, slot.window.from) }

  <div class="picks">
    if plan.best_bet is some(slot) {
      <Pick title="Best bet" class="best-bet" slot={slot} on.click={choose(slot)}/>
    }
    if plan.long_shot is some(slot) {
      <Pick title="Long shot" class="long-shot" slot={slot} on.click={choose(slot)}/>
    }
    if plan.best_bet is none and plan.long_shot is none {
      <p class="empty">"There's no best bet or long shot. {why_no_pick(plan)}"</p>
    }
  </div>
  if plan.so_far is some(so_far) { <SoFarToday so_far={so_far} date={date}/> }
  if plan.windows.is_empty() { return }
  <div class="plan">
    if plan.slots.any(slot => is_rough(slot)) {
      <p class="legend">
        <b>"?"</b>
        " means a rough guide: fewer than three sessions, or one whose swell is a metre or more out."
      </p>
    }
    <div class="line">
      <h2>"Conditions"</h2>
      <ol class="cells windows">
        for window in plan.windows { <WindowCell window={window}/> }
      </ol>
    </div>
    for place in plan.places {
      <PlaceRow place={place} plan={plan} on.choose={choose(value)}/>
    }
  </div>
  <OtherPlaces title="Locked until you log a session there" places={plan.locked} class="locked"/>
  if @chosen is some((id, from)) and slot_at(plan, id, from) is some(slot) {
    <ForecastDialog slot={slot} on.close={@chosen = none}/>
  }
}

fn why_no_pick(plan: Plan) -> Str {
  if plan.windows.is_empty() { return "This day's last window ended at 7 pm." }
  if plan.places.is_empty() { return "Your forecasts begin with your first session." }
  "No session that you can see has the wind and tide of a window that's to come."
}

fn slot_at(plan: Plan, spot_id: Str, from: Int) -> Slot? {
  plan.slots.first_where(it => it.spot.place.id == spot_id and it.window.from == from)
}

fn is_rough(slot: Slot) -> Bool { not slot.spot.score.is_sound(slot.spot.widest_gap) }

// A forecast's stars, with a question mark if it isn't sound.
view Figure(slot: Slot) {
  <strong>
    {wording.average(slot.spot.score)}
    if is_rough(slot) { <span role="img" aria-label="a rough guide">"?"</span> }
  </strong>
}

view Pick(title: Str, slot: Slot, ...button) {
  <button class="plain pick" aria-haspopup="dialog" ...>
    <span class="title">{title}</span>
    <strong class="name">{slot.spot.place.name}</strong>
    <span class="when">{wording.window(slot.window)}</span>
    <span class="stars">
      <Figure slot={slot}/>
      <Icon name={icons.star} aria-label="stars"/>
    </span>
    if slot.spot.place.is_lapsed { <LapsedBadge/> }
  </button>
}

view SoFarToday(so_far: SoFar, date: Date) {
  <div class="so-far">
    <p>
      <strong>"{so_far.count.with_noun("session", "sessions")} so far today."</strong>
      " The latest, at {locale.time(so_far.time)}, had "
      "{wording.swell_and_wind(so_far.swell, so_far.wind)}."
    </p>
    if so_far.disputed?.conditions is some(sea) {
      <p class="alert warning" role="status">
        <span>
          <strong>"The sheet may be out."</strong>
          " It has {wording.swell_and_wind(sea.swell, sea.wind)} for that time. "
          <a href="/sheets/{date}">"Correct the sheet"</a>
        </span>
      </p>
    }
  </div>
}

view LapsedBadge() {
  <span class="badge warning">"Lapsed: your sessions only"</span>
}

view WindowCell(window: Window) {
  live sea = window.conditions

  <li class="cell">
    <small>{wording.short_window(window)}</small>
    <strong>"{@sea.swell} m"</strong>
    <span><WindArrow wind={@sea.wind}/>{@sea.wind.short}</span>
    <span>"{@sea.tide.label} tide"</span>
  </li>
}

view PlaceRow(place: Place, plan: Plan, on.choose: Slot) {
  <div class="line place">
    <div class="row">
      <h2><a href="/breaks/{place.id}">{place.name}</a></h2>
      if place.is_lapsed { <LapsedBadge/> }
    </div>
    <ol class="cells">
      for window in plan.windows {
        <li>
          if slot_at(plan, place.id, window.from) is some(slot) {
            stars = wording.average(slot.spot.score)
            caveat = if is_rough(slot) { ", a rough guide" } else { "" }
            <button
              class="plain cell heat-{slot.spot.score.nearest_rating() else 0}"
              class.rough={is_rough(slot)}
              aria-haspopup="dialog"
              aria-label="{place.name}, {wording.window(window)}, {stars} stars{caveat}"
              on.click={on.choose(slot)}
            >
              <small>{wording.short_window(window)}</small><Figure slot={slot}/>
            </button>
          } else {
            <span class="cell heat-0">
              <small>{wording.short_window(window)}</small>
              <strong role="img" aria-label="No forecast">"–"</strong>
            </span>
          }
        </li>
      }
    </ol>
  </div>
}

view ForecastDialog(slot: Slot, on.close) {
  <dialog.Dialog class="chosen" aria-label="Forecast" on.close={on.close()}>
    <div class="stack">
      <hgroup>
        <h2>{wording.window(slot.window)}</h2><p>{wording.conditions(slot.window.conditions)}</p>
      </hgroup>
      <OneForecast spot={slot.spot} conditions={slot.window.conditions}/>
      <button on.click={on.close()}>"Close"</button>
    </div>
  </dialog.Dialog>
}
