// A member's own sessions.
import icons { Icon }
import extra/data_table { Query }
import ../../src/logbook
import ./layout { Shell }
import ./session_table { SessionTable }

view LogbookScreen(
  edit search: Text = "",
  edit filter: Text = "",
  edit sort: Text = "",
  edit page: Int = 1,
  edit page_size: Int = 25,
) at "/logbook" in Shell {
  live totals = await Server.logbook.my_totals()
  live query = Query {
    search: @search,
    filter: @filter,
    sort: @sort,
    page: @page,
    page_size: @page_size,
  }

  live found = await Server.logbook.mine(Query {
    search: @search,
    filter: @filter,
    sort: @sort,
    page: @page,
    page_size: @page_size,
  })

  <title>"Your logbook"</title>
  <header>
    <h1>"Your logbook"</h1>
    <a class="button primary" href="/log"><Icon name={icons.plus}/>"Log a session"</a>
  </header>
  if @totals.score.average() is some(average) {
    <dl class="stats">
      <div><dt>"Sessions"</dt><dd>{@totals.score.count.with_commas()}</dd></div>
      <div><dt>"Breaks surfed"</dt><dd>"{@totals.spot_count}"</dd></div>
      <div><dt>"Average rating"</dt><dd>"{average}"</dd></div>
    </dl>
    <SessionTable
      found={@found}
      query={@query}
      subject={:spot}
      on.query={(@search, @filter, @sort, @page, @page_size) = value.parts()}
    />
  } else {
    <p class="empty">"Nothing here yet. Log your last surf, even if it was months ago."</p>
  }
}
