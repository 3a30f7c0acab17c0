// What the first screen shows until the conditions have been entered.
import locale
import time { Date }
import ../../share/conditions { Conditions }
import ../../src/logbook { ShownSession }
import ./marks { Stars }
import ./wording

// `on.use` offers the conditions of someone who has already been out today.
pub view Latest(sessions: [ShownSession], today: Date, on.use: Conditions) {
  if sessions.is_empty() {
    <div class="empty">
      <p>
        "Your forecasts begin with your first session. Log one, and that break's ratings open to you."
      </p>
      <a class="button primary" href="/log">"Log a session"</a>
    </div>
    return
  }

  <h2>"Latest from your breaks"</h2>
  <ul class="card latest">
    for session in sessions {
      <li>
        <a href="/breaks/{session.spot_id}">{session.spot_name}</a>
        <Stars rating={session.rating}/>
        <small class="muted">
          "{wording.author(session)}, {locale.relative_date(session.date, today)}"
          " · {wording.conditions(session.conditions)}"
        </small>
        if not session.note.is_blank() { <p>{session.note}</p> }
        if session.date == today {
          <button
            class="small"
            aria-label="Use these conditions, from {session.spot_name} at {locale.time(session.time)}"
            on.click={on.use(session.conditions)}
          >
            "Use these conditions"
          </button>
        }
      </li>
    }
  </ul>
}
