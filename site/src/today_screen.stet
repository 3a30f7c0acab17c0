// The first screen, where a member enters today's conditions and sees their breaks ranked.
import ../../share/conditions { Conditions, Swell, Tide, Wind }
import ../../src/club
import ../../src/forecasts
import ../../src/logbook
import ./banner { Banner }
import ./latest { Latest }
import ./layout { Shell }
import ./outlook { OutlookView }
import ./pickers { Compass, TideChoice, Tides, WindChoice }

// The conditions are kept in the address, so they last through a reload and can be sent to a mate.
view TodayScreen(
  edit swell: Text = "",
  edit wind: Wind? = none,
  edit tide: Tide? = none,
) at "/" in Shell {
  live outlook = await Server.forecasts.outlook(entered(@swell, @wind, @tide))
  live latest = await Server.logbook.latest()
  live now = await Server.club.clock()
  live is_bad_swell = not @swell.is_blank() and read_swell(@swell) is none

  task remember {
    restart on @swell, @wind, @tide

    layout.set_today_address(match entered(@swell, @wind, @tide) {
      some(given) => "/?swell={given.swell}&wind={given.wind.name}&tide={given.tide.name}"
      none => "/"
    })
  }

  <title>"Days Like Today"</title>
  <div class="today">
    <div class="card stack conditions">
      <h1>"What's it doing today?"</h1>
      <label>
        "Swell in metres"
        <input
          inputmode="decimal"
          autocomplete="off"
          placeholder="As forecast, such as 1.5"
          aria-invalid={@is_bad_swell}
          value={edit @swell}
        />
      </label>
      if @is_bad_swell {
        <small class="field-error" role="alert">
          "Enter 0 to 20 metres, to the nearest tenth."
        </small>
      }
      <Compass>
        for choice in Wind.all {
          <WindChoice wind={choice} checked={@wind == choice} on.change={@wind = choice}/>
        }
      </Compass>
      <Tides>
        for choice in Tide.all {
          <TideChoice tide={choice} checked={@tide == choice} on.change={@tide = choice}/>
        }
      </Tides>
    </div>
    <div class="stack results">
      if @outlook is some(outlook) {
        <OutlookView outlook={outlook}/>
      } else {
        <Banner>
          <h2>"Where should you paddle out?"</h2>
          <p>"Enter the swell, wind and tide to see how your breaks went on days like it."</p>
        </Banner>
        <Latest
          sessions={@latest}
          today={@now.date}
          on.use={(@swell, @wind, @tide) = ("{value.swell}", some(value.wind), some(value.tide))}
        />
      }
    </div>
  </div>
}

fn entered(swell: Str, wind: Wind?, tide: Tide?) -> Conditions? {
  Conditions { swell: try read_swell(swell), wind: try wind, tide: try tide }
}

// Someone who is part of the way through typing "1.5" has "1.".
fn read_swell(typed: Str) -> Swell? {
  number = typed.trim()
  Swell.of(try conditions.Metres.read(number.strip_suffix(".") else number))
}
