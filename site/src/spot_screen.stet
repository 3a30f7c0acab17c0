// One break: when it works, and the sessions that say so.
import icons { Icon }
import locale
import extra/data_table { Query }
import ../../share/take_backs { days_listed }
import ../../src/club
import ../../src/logbook
import ../../src/reports { Summary, ShownTakeBack }
import ./layout { Shell }
import ./patterns { SwellChart, WindAndTideTable }
import ./session_table { SessionTable }
import ./standing { StandingBadge }
import ./wording

view SpotScreen(
  id: Text,
  edit search: Text = "",
  edit filter: Text = "",
  edit sort: Text = "",
  edit page: Int = 1,
  edit page_size: Int = 25,
) at "/breaks/{id}" in Shell {
  live report = await Server.reports.report(id)
  live now = await Server.club.clock()
  live query = Query {
    search: @search,
    filter: @filter,
    sort: @sort,
    page: @page,
    page_size: @page_size,
  }

  live found = await Server.logbook.at_spot(id, Query {
    search: @search,
    filter: @filter,
    sort: @sort,
    page: @page,
    page_size: @page_size,
  })

  live summary = @report.summary
  live spot = @summary.spot

  <title>{@spot.details.name}</title>
  <header>
    <hgroup><h1>{@spot.details.name}</h1><p>{@spot.details.description}</p></hgroup>
    if not @spot.is_retired {
      <a class="button primary" href="/log?spot={id}">
        <Icon name={icons.plus}/>"Log a session here"
      </a>
    }
  </header>
  <div class="row">
    <StandingBadge standing={@summary.standing} today={@now.date}/>
    if @spot.is_retired { <span class="badge">"Retired"</span> }
    if @summary.score.count > 0 {
      <span class="muted">
        "Averages {wording.average(@summary.score)} stars from {wording.session_count(@summary)}"
      </span>
    }
  </div>
  <WhyClosed summary={@summary}/>
  if @summary.standing is not :locked {
    <div class="columns">
      <section><h2>"By wind and tide"</h2><WindAndTideTable rows={@report.winds}/></section>
      <section><h2>"By swell"</h2><SwellChart bands={@report.swells}/></section>
    </div>
    <section>
      <h2>"Sessions"</h2>
      <SessionTable
        found={@found}
        query={@query}
        subject={:author}
        on.query={(@search, @filter, @sort, @page, @page_size) = value.parts()}
      />
    </section>
  }
  if not @report.taken_back.is_empty() { <TakeBackList take_backs={@report.taken_back}/> }
}

view TakeBackList(take_backs: [ShownTakeBack]) {
  <section class="taken-back">
    <h2>"Sessions taken back"</h2>
    <p class="muted">
      "In the last {days_listed} days, these members deleted or changed the session that opened this break to them."
    </p>
    <ul class="list">
      for i, one in take_backs key i {
        <li><div>{one.name}</div><small class="muted">{locale.date(one.date)}</small></li>
      }
    </ul>
  </section>
}

view WhyClosed(summary: Summary) {
  live way_in = if summary.spot.is_retired {
    "This break is retired, so it takes no new ones."
  } else {
    "Log one, and everyone's ratings here will open to you."
  }

  match summary.standing {
    :open(_) => {}
    :lapsed(_) => <p class="alert warning">
      "You've no session here from the past year, so this page shows only your own. {@way_in}"
    </p>
    :locked => <div class="empty">
      <Icon name={icons.lock}/><p>"You haven't logged a session here. {@way_in}"</p>
    </div>
  }
}
