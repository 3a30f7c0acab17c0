// The ranking for one set of conditions, with the sessions behind each forecast.
import icons { Icon }
import locale
import ../../share/conditions { Conditions, wide_gap }
import ../../src/forecasts { Outlook, Place, RankedSpot }
import ../../src/logbook { ShownSession }
import ./marks { Stars }
import ./wording

pub view OutlookView(outlook: Outlook) {
  <hgroup role="status">
    <h2>"Days like today"</h2>
    <p>{wording.conditions(outlook.conditions)}</p>
  </hgroup>
  if outlook.ranked.is_empty() {
    <p class="empty">
      if outlook.unmatched.is_empty() {
        "Your forecasts begin with your first session. Log one at each break that you surf."
      } else if outlook.unmatched.any(place => place.is_lapsed) {
        "No session that you can see has this wind and tide. Where your year has run out, log a new one to see the club's."
      } else {
        "None of your breaks has a session with this wind and tide yet. Be the first to log one."
      }
    </p>
  }
  <ol class="ranking">
    for i, spot in outlook.ranked key spot.place.id {
      <ForecastCard spot={spot} rank={i + 1} conditions={outlook.conditions}/>
    }
  </ol>
  <OtherPlaces
    title="No sessions with this wind and tide"
    places={outlook.unmatched}
    class="unmatched"
  />
  <OtherPlaces title="Log a session to get a forecast" places={outlook.locked} class="locked"/>
}

pub view OneForecast(spot: RankedSpot, conditions: Conditions) {
  <ul><ForecastCard spot={spot} rank={none} conditions={conditions}/></ul>
}

view ForecastCard(spot: RankedSpot, rank: Int?, conditions: Conditions) {
  live place = spot.place

  <li class="card forecast">
    <header>
      if rank is some(number) { <span class="rank">"{number}"</span> }
      <h3><a href="/breaks/{@place.id}">{@place.name}</a></h3>
      <p class="score">
        <span class="verdict">{wording.verdict(spot.score)}</span>
        <strong>{wording.average(spot.score)}</strong>
        <Icon name={icons.star} aria-label="stars"/>
      </p>
    </header>
    <ul class="evidence">
      for session in spot.sessions { <Evidence session={session} conditions={conditions}/> }
    </ul>
    <footer>
      if @place.is_lapsed {
        <span class="badge warning">"Your own sessions only, until you log a new one"</span>
      }
      if spot.sessions.size < 3 {
        <span class="badge">"Only {spot.sessions.size.with_noun("match", "matches")}"</span>
      }
      if spot.widest_gap >= wide_gap {
        <span class="badge warning">"Swell differs by up to {spot.widest_gap} m"</span>
      }
      <a
        aria-label="Log a session at {@place.name}"
        href="/log?spot={@place.id}&swell={conditions.swell}&wind={conditions.wind.name}&tide={conditions.tide.name}"
      >
        "Went out? Log it"
      </a>
    </footer>
  </li>
}

view Evidence(session: ShownSession, conditions: Conditions) {
  <li>
    <p class="swell">
      <strong>"{session.conditions.swell} m"</strong>
      <small>{wording.swell_difference(session.conditions.swell, conditions.swell)}</small>
    </p>
    <div class="story">
      <p class="byline">"{wording.author(session)}, {locale.date(session.date)}"</p>
      if not session.note.is_blank() { <p class="note">{session.note}</p> }
    </div>
    <Stars rating={session.rating}/>
  </li>
}

pub view OtherPlaces(title: Str, places: [Place], ...div) {
  if places.is_empty() { return }
  <div ...>
    <h3 class="aside-title">{title}</h3>
    <div class="row">
      for place in places {
        <a class="button small" href="/breaks/{place.id}">
          {place.name}
          if place.is_lapsed { " (your sessions only)" }
        </a>
      }
    </div>
  </div>
}
