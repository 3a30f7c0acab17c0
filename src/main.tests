// Scenes run the real main on a simulated network, disk and clock.
import test_tabs { css, open_tab }
import server/scenarios
import ./names { earlier_release }
import ./testing/accounts { joined }  // so that stet eval has it
import ./testing/screens { sign_in_by_form }

// Starts the server and runs a scene.
pub fn play(scene: fn()) {
  settings: [Str] = [
    "ADMIN_EMAIL=admin@example.com",
    "ADMIN_PASSWORD=a-password",
    "SMTP={scenarios.mail_relay_address("smtp")}",
    "MAIL_FROM=app@example.com",
    "SITE_URL=https://app.example",
  ]

  scenarios.run(main, settings: settings, scene)
}

// Starts the server on what `earlier_release` has saved, when it's run with these variables.
pub fn play_after_upgrade(variables: Str, scene: fn()) {
  settings: [Str] = ["ADMIN_EMAIL=admin@example.com", "ADMIN_PASSWORD=a-password"]
  scenarios.run(either_release, autostart: false, settings: settings, () => {
    expect scenarios.run_command("RELEASE=earlier {variables}").exit_code == 0
    scenarios.start([])
    scene()
  })
}

fn either_release() -> u8 {
  if Env.get("RELEASE") != "earlier" { return main() }
  earlier_release() catch e { panic("{e}") }
  0
}

test "README.md's example gives the forecast that it shows" with scenarios, test_tabs {
  play(() => {
    tab = open_tab("/")
    sign_in_by_form(tab, "admin", "a-password")
    for label in ["Club", "Add a break"] { tab.click(label) }
    tab.type("Name", "The Point")
    for label in ["Save", "Log a surf"] { tab.click(label) }
    tab.type("Break", "The Point")
    tab.type("Swell in metres", "1.5")
    for label in ["Mid tide", "Westerly", "4 stars", "Log session", "Today"] { tab.click(label) }
    tab.type("Swell in metres", "1.4")
    for label in ["Westerly", "Mid tide"] { tab.click(label) }

    expect tab.texts(css(".results hgroup > *")) == ["Days like today", "1.4 m, westerly, mid tide"]
    expect tab.texts(css(".forecast :is(.rank, h3, .verdict, strong, small, .byline, footer > *)"))
      == [
        "1", "The Point", "Really good", "4.0", "1.5 m", "0.1 m bigger", "You, 1 Mar 2027",
        "Only 1 match", "Went out? Log it",
      ]
  })
}
