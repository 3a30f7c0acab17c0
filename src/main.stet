// Starts the server, which embeds the built page. Its settings are HOST, PORT, HOSTS, DATA,
// STET_BEHIND_PROXY, ADMIN_EMAIL, ADMIN_PASSWORD and those in mail_settings.stet.

import cores
import settings
import system
import server/backend
import server/built_page
import server/compression
import server/config
import server/earlier_pages
import server/http
import server/private_rows
import server/saved_state
import ./access
import ./people
import ./routes
import ./secrecy
import ./sessions
import ./state { database }

// Only these can look inside a saved session.
claim never uses private_rows.read_as except [
  access.is_open_to,
  access.own_entry,
  access.sessions_at,
  state.State.rules,
]

// `own_entry` believes the member's id that it's given, so a new query could use it to read
// anyone's session. The first two claim whose sessions they give, the third claims whose it
// answers for, and `State.rules` covers the others.
claim never uses access.own_entry except [
  access.own_sessions,
  sessions.own,
  sessions.warning_before_delete,
  sessions.update,
  sessions.delete,
]

// `is_open_to` also answers for any member.
claim never uses access.is_open_to except [
  access.take_backs_at,
  sessions.warning_before_delete,
  sessions.update,
  sessions.delete,
  state.State.rules,
]

// Only this can tell who has taken a session back.
claim never uses state.State.all_take_backs_at except [access.take_backs_at]

// An index can look inside too, so no other code may pose as one.
claim never uses private_rows.Private.read_for_index except [state.SessionIndexes.add_keys]

fn main() {
  system.private_file_modes()  // so that this machine's other users can't read what it saves
  host = settings.host("HOST") else "127.0.0.1"
  port = settings.port("PORT") else 8080
  routes.config().validate(host)  // so that a bad setting stops it before it upgrades the data
  var page = built_page.load()
  with saved_state.Store = database.open(state.store_options) {
    // After a deploy, a returning visitor then downloads only what has changed in the scripts.
    earlier_pages.remember(edit page, database.upload_folder().path)
    people.add_first_admin()

    // Up to four cores serve requests. They share what's provided above, and each has its own
    // copy of anything that's created inside this call (stet doc SERVICE.cores).
    cores.each(config.core_count(port), _ => {
      http.serve(
        host,
        port,
        routes.config(),
        routes.identify,
        backend.error_response,
        store: database.upkeep(),
        router => {
          routes.add(edit router)

          router.public_page("GET /*", page)
          router.health("/healthz", () => true)
        },
        order: compression.Gzipped(),
      )
    })
  }
}
