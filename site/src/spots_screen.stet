// The club's breaks, and how the member stands at each.
import icons { Icon }
import time { Date }
import ../../src/club
import ../../src/reports { Summary }
import ./layout { Shell }
import ./standing { StandingBadge }
import ./wording

view SpotsScreen() at "/breaks" in Shell {
  live summaries = await Server.reports.summaries()
  live now = await Server.club.clock()
  live in_use = @summaries.filter(it => not it.spot.is_retired)
  live retired = @summaries.filter(it => it.spot.is_retired)

  <title>"Breaks"</title>
  <hgroup>
    <h1>"Breaks"</h1>
    <p>
      "Give a session, get the club's. A break is open to you for a year after each surf that you log there."
    </p>
  </hgroup>
  if @summaries.is_empty() {
    <p class="empty">"The captain hasn't added any breaks yet."</p>
  }
  <SpotCards summaries={@in_use} today={@now.date}/>
  if not @retired.is_empty() {
    <details>
      <summary>{@retired.size.with_noun("retired break", "retired breaks")}</summary>
      <SpotCards summaries={@retired} today={@now.date}/>
    </details>
  }
}

view SpotCards(summaries: [Summary], today: Date) {
  <div class="spots">
    for summary in summaries key summary.spot.id {
      <article class="card" class.locked={summary.standing is :locked}>
        <h2><a href="/breaks/{summary.spot.id}">{summary.spot.details.name}</a></h2>
        <p class="muted description">{summary.spot.details.description}</p>
        <p class="tally">
          if summary.standing is :locked {
            if not summary.spot.is_retired { "Log a session to see its ratings" }
          } else {
            <Icon name={icons.star} aria-label="Average rating"/>
            <strong>{wording.average(summary.score)}</strong>
            " from {wording.session_count(summary)}"
          }
        </p>
        <StandingBadge standing={summary.standing} today={today}/>
      </article>
    }
  </div>
}
