// Scenes run the real main on a simulated network, disk and clock.
import server/scenarios
import ./names { earlier_release }
import ./testing/accounts { joined }  // so that stet eval has it

// Starts the server and runs a scene.
pub fn play(scene: fn()) {
  settings: [Str] = [
    "ADMIN_EMAIL=admin@example.com",
    "ADMIN_PASSWORD=a-password",
    "SMTP={scenarios.mail_relay_address("smtp")}",
    "MAIL_FROM=app@example.com",
    "SITE_URL=https://app.example",
  ]

  scenarios.run(main, settings: settings, scene)
}

// Starts the server on what `earlier_release` has saved, when it's run with these variables.
pub fn play_after_upgrade(variables: Str, scene: fn()) {
  settings: [Str] = ["ADMIN_EMAIL=admin@example.com", "ADMIN_PASSWORD=a-password"]
  scenarios.run(either_release, autostart: false, settings: settings, () => {
    expect scenarios.run_command("RELEASE=earlier {variables}").exit_code == 0
    scenarios.start([])
    scene()
  })
}

fn either_release() -> u8 {
  if Env.get("RELEASE") != "earlier" { return main() }
  earlier_release() catch e { panic("{e}") }
  0
}
