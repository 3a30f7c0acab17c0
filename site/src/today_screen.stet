// The first screen, where a member enters today's conditions and sees their breaks ranked.
import ../../share/conditions { Conditions, Swell, Tide, Wind }
import ../../src/club
import ../../src/forecasts
import ../../src/logbook
import ../../src/plans { NextDay }
import ./banner { Banner }
import ./latest { Latest }
import ./layout { Shell }
import ./outlook { OutlookView }
import ./pickers { Compass, TideChoice, Tides, WindChoice }
import ./wording

// The conditions are kept in the address, so they last through a reload and can be sent to a mate.
view TodayScreen(
  edit swell: Text = "",
  edit wind: Wind? = none,
  edit tide: Tide? = none,
) at "/" in Shell {
  live outlook = await Server.forecasts.outlook(entered(@swell, @wind, @tide))
  live latest = await Server.logbook.latest()
  live now = await Server.club.clock()
  live next_day = await Server.plans.next_day()
  live is_bad_swell = not @swell.is_blank() and read_swell(@swell) is none

  task remember {
    restart on @swell, @wind, @tide

    layout.set_today_address(match entered(@swell, @wind, @tide) {
      some(given) => "/?swell={given.swell}&wind={given.wind.name}&tide={given.tide.name}"
      none => "/"
    })
  }

  <title>"Days Like Today"</title>
  <WayToPlan day={@next_day}/>
  <div class="today">
    <div class="card stack conditions">
      <h1>"What's it doing today?"</h1>
      <label>
        "Swell in metres"
        <input
          inputmode="decimal"
          autocomplete="off"
          placeholder="As forecast, such as 1.5"
          aria-invalid={@is_bad_swell}
          value={edit @swell}
        />
      </label>
      if @is_bad_swell {
        <small class="field-error" role="alert">
          "Enter 0 to 20 metres, to the nearest tenth."
        </small>
      }
      <Compass>
        for choice in Wind.all {
          <WindChoice wind={choice} checked={@wind == choice} on.change={@wind = choice}/>
        }
      </Compass>
      <Tides>
        for choice in Tide.all {
          <TideChoice tide={choice} checked={@tide == choice} on.change={@tide = choice}/>
        }
      </Tides>
    </div>
    <div class="stack results">
      if @outlook is some(outlook) {
        <OutlookView outlook={outlook}/>
      } else {
        <Banner>
          <h2>"Where should you paddle out?"</h2>
          <p>"Enter the swell, wind and tide to see how your breaks went on days like it."</p>
        </Banner>
        <Latest
          sessions={@latest}
          today={@now.date}
          on.use={(@swell, @wind, @tide) = ("{value.swell}", some(value.wind), some(value.tide))}
        />
      }
    </div>
  </div>
}

view WayToPlan(day: NextDay) {
  live whose = if day.is_today { "today's" } else { "tomorrow's" }

  <div class="card way-to-plan">
    <p>
      <strong>{wording.day(day.date)}</strong>
      if day.has_sheet {
        "The tide, swell and wind are in. See where and when to surf."
      } else {
        "There's no sheet yet. Enter the tide, swell and wind, and everyone gets a plan."
      }
    </p>
    <div class="row">
      if day.has_sheet {
        <a class="button primary" href="/plan?day={day.date}">"See {@whose} plan"</a>
      } else {
        <a class="button primary" href="/sheets/{day.date}">"Enter {@whose} sheet"</a>
        <a class="button ghost" href="/plan">"Other days"</a>
      }
    </div>
  </div>
}

fn entered(swell: Str, wind: Wind?, tide: Tide?) -> Conditions? {
  Conditions { swell: try read_swell(swell), wind: try wind, tide: try tide }
}

// Someone who is part of the way through typing "1.5" has "1.".
fn read_swell(typed: Str) -> Swell? {
  number = typed.trim()
  Swell.of(try conditions.Metres.read(number.strip_suffix(".") else number))
}
