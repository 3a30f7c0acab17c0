// The page. Each screen is a view with an address, in one of the files that's imported here.
import calls { CallError }
import drafts
import site
import ./layout { Layout }
import ./account_screen
import ./session_screens
import ./sheet_screen
import ./spot_screen
import ./spots_screen
import ./today_screen
import ./club_screen
import ./logbook_screen
import ./people_screen
import ./plan_screen
import ./reset_screens
import ./sign_in { Welcome }

// A session that isn't logged yet is kept on the device, which may be the clubhouse's.
const config = site.Config { language: "en-AU", erase_unsent_at_sign_out: true }

// This takes a screen's place if there's no such address, or if a query that the screen awaits is
// refused.
view ErrorPage(error: CallError) at else in Layout {
  // If a session has just ended, the layout is already offering a sign-in.
  if error.kind is :signed_out and not Server.session_ended {
    <Welcome/>
  } else {
    <main class="flow narrow">
      <h1>{error.message}</h1>
      <drafts.UnsavedDrafts/>
      <a href="/">"Back to the club"</a>
    </main>
  }
}
