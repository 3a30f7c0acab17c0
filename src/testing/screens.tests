// Reading and filling in the screens that more than one file tests.
import test_tabs { BrowserTab, css }

pub fn sign_in_by_form(tab: BrowserTab, name: Str, password: Str) {
  tab.type("Email", "{name}@example.com")
  tab.type("Password", password)
  tab.click("Sign in")
}

// Returns what's in one column of the table of sessions, counting from 1.
pub fn column(tab: BrowserTab, number: Int) -> List<Text> {
  tab.texts(css("[aria-label=Sessions] tbody td:nth-child({number})"))
}

pub fn enter_usual_sheet(tab: BrowserTab) {
  tab.type("Turn 1 tide", "low")
  for i, at in ["06:10", "12:20", "18:40"] {
    if i > 0 { tab.click("Add a turn") }
    tab.type("Turn {i + 1} time", at)
  }

  tab.type("Line 1 swell (m)", "1.5")
  tab.type("Line 1 wind", "west")
  tab.click("Add a line")
  tab.type("Line 2 from", "11")
  tab.type("Line 2 swell (m)", "1.8")
  tab.type("Line 2 wind", "north_east")
}
