// A new session's form fills in its conditions from the day sheet.
import random { Rng }
import test_tabs { BrowserTab, css }
import server/scenarios { TestClient, wait }
import ../share/conditions { Conditions, Tide, Wind }
import ../share/day_sheets { DaySheet, Entries, Window }
import ./logbook
import ./main { play }
import ./sessions
import ./state { SessionDetails }
import ./testing/actions {
  change_sheet, delete_session, log_session, remove_sheet, retire, save_sheet,
}
import ./testing/clubs { Club, club_at_noon, club_with_sheet }
import ./testing/plain_windows { plain_windows }
import ./testing/samples { any_sheet, line, southerly_all_day, surf, turn, usual_sheet }

with scenarios, test_tabs

// Returns the form's swell, wind and tide, with "-" for one that's empty.
fn conditions_in(tab: BrowserTab) -> Text {
  swell = tab.value("Swell in metres")
  wind = Wind.all.first_where(it => tab.is_checked(it.label))?.name else "-"
  tide = Tide.all.first_where(it => tab.is_checked("{it.label} tide"))?.name else "-"
  "{if swell.is_empty() { "-" } else { swell }} {wind} {tide}"
}

fn at_time(tab: BrowserTab, at: Str) -> Text {
  tab.type("Paddled out at", at)
  conditions_in(tab)
}

fn hint(tab: BrowserTab) -> Text { tab.texts(css(".from-sheet")).join("") }
fn difference(tab: BrowserTab) -> Text { tab.texts(css(".difference")).join("") }

fn sheet_has(words: Str) -> Text { "The sheet has {words}, which differs from what's above." }

fn log_at(tab: BrowserTab, spot_id: Str, stars: Str) {
  tab.type("Break", spot_id)
  tab.click(stars)
  tab.click("Log session")
}

fn saved_at(member: TestClient, at: Str) -> SessionDetails {
  found = member.send(Server.logbook.latest()).first_where(it => "{it.time}" == "{at}:00")
  member.send(Server.sessions.own(found?.id else panic("that wasn't saved"))).details
}

test "the conditions follow the date and time, apart from what the member has typed" {
  play(() => {
    bo = club_with_sheet().bo
    wait(36h)
    tab = bo.open_tab("/log")
    expect tab.value("Date") == "2027-03-03" and conditions_in(tab) == "- - -" and hint(tab) == ""
    tab.type("Date", "2027-03-02")
    expect at_time(tab, "08:45") == "1.5 west low"
    expect hint(tab) == "Filled in from the day sheet for 5 to 9 am: swell, wind and tide."
    expect at_time(tab, "11:30") == "1.8 north_east high"
    tab.type("Swell in metres", "2.0")
    expect at_time(tab, "09:15") == "2.0 west mid"
    expect hint(tab) == "Filled in from the day sheet for 9 to 11 am: wind and tide."
    expect at_time(tab, "04:30") == "2.0 - -" and hint(tab) == ""
    expect at_time(tab, "18:59") == "2.0 north_east low"
    expect at_time(tab, "19:00") == "2.0 - -"
    expect at_time(tab, "05:00") == "2.0 west low"
    tab.type("Date", "2027-03-01")
    expect conditions_in(tab) == "2.0 - -"
  })
}

test "a form that's opened from a forecast keeps its conditions at any time" {
  play(() => {
    bo = club_at_noon().bo
    tab = bo.open_tab("/?swell=1.4&wind=west&tide=mid")
    tab.click("Log a session at Reef")
    expect conditions_in(tab) == "1.4 west mid" and hint(tab) == ""
    for at in ["08:45", "11:30", "04:30"] { expect at_time(tab, at) == "1.4 west mid" }
  })
}

test "a session keeps what was filled in, whatever becomes of the sheet" {
  play(() => {
    club = club_at_noon()
    tab = club.bo.open_tab("/log?spot={club.reef}")
    expect conditions_in(tab) == "1.8 north_east high"
    tab.type("Paddled out at", "09:15")
    tab.click("4 stars")
    tab.click("Log session")
    id = club.bo.send(Server.logbook.latest())[0].id
    logged = surf(club.reef, date: "2027-03-02", at: "09:15")
    expect club.bo.send(Server.sessions.own(id)).details == logged

    save_sheet(club.ann, Entries { ..usual_sheet(), lines: [line(5, 1.5, :south)] })
    expect club.bo.send(Server.sessions.own(id)).details == logged
    remove_sheet(club.ann)
    expect club.bo.send(Server.sessions.own(id)).details == logged

    save_sheet(club.ann, usual_sheet())
    tab.visit("/logbook/{id}")
    expect at_time(tab, "11:30") == "1.5 west mid" and hint(tab) == ""
    tab.click("Save")
    expect club.bo.send(Server.sessions.own(id)).details
      == surf(club.reef, date: "2027-03-02", at: "11:30")
  })
}

test "a choice is kept even if it's what was filled in, and a cleared swell waits for a new time" {
  play(() => {
    bo = club_at_noon().bo
    tab = bo.open_tab("/log")
    tab.type("Swell in metres", "")
    wait(5s)
    tab.click("North-easterly")
    expect conditions_in(tab) == "- north_east high"
    expect at_time(tab, "09:15") == "1.5 north_east mid"
  })
}

test "a form that nobody has touched follows the clock and the sheet, and leaves nothing unsaved" {
  play(() => {
    club = club_with_sheet()
    wait(12h + 59m)
    tab = club.bo.open_tab("/log")
    expect conditions_in(tab) == "1.5 west low"
    wait(65s)
    expect conditions_in(tab) == "1.5 west mid"
    save_sheet(club.ann, southerly_all_day())
    wait(5s)
    expect conditions_in(tab) == "2.0 south mid"
    tab.reload()
    expect not tab.is_visible("Discard") and at_time(tab, "06:00") == "2.0 south low"
  })
}

test "a choice that leaves the form as it began isn't replaced by the clock or a new sheet" {
  play(() => {
    club = club_with_sheet()
    wait(12h + 59m)
    tab = club.bo.open_tab("/log")
    if each(false, true) { tab.click("High tide") }
    tab.click("Low tide")
    wait(65s)
    expect conditions_in(tab) == "1.5 west low"
    save_sheet(club.ann, Entries { turns: [turn(:high, "09:00")], lines: [line(5, 2, :south)] })
    wait(5s)
    expect conditions_in(tab) == "2.0 south low"
  })
}

// Gives a field another value, and then the one that it had.
fn change_and_change_back(tab: BrowserTab, label: Str, other: Str) {
  first = tab.value(label)
  for text in [other, first] { tab.type(label, text) }
}

test "a form that was changed and changed back follows a corrected sheet at once" {
  play(() => {
    Club { ann, bo, reef, .. } = club_at_noon()
    tab = bo.open_tab("/log")
    (label, other) = each(
      ("Paddled out at", "06:00"),
      ("Date", "2027-03-01"),
      ("Break", "{reef}"),
      ("Note", "Fun"),
    )
    change_and_change_back(tab, label, other)
    has_chosen = each(false, true)
    if has_chosen { tab.click("North-easterly") }
    save_sheet(ann, southerly_all_day())
    wait(3s)
    expect conditions_in(tab) == if has_chosen { "2.0 north_east high" } else { "2.0 south high" }
    said = sheet_has("2.0 m, a southerly and high tide for 11 am to 3 pm")
    expect difference(tab) == if has_chosen { said } else { "" }
  })
}

test "a form that's put back keeps its conditions, even once it's changed back to how it began" {
  play(() => {
    Club { bo, reef, .. } = club_at_noon()
    tab = bo.open_tab("/log")
    tab.click("North-easterly")
    tab.type("Break", reef)
    tab.reload()
    tab.type("Break", "")
    expect at_time(tab, "06:00") == "1.8 north_east high"
  })
}

test "an entry that matches how the form began lasts through a new sheet, the clock and a reload" {
  play(() => {
    Club { ann, bo, .. } = club_at_noon()
    tab = bo.open_tab("/log")
    change_and_change_back(tab, "Paddled out at", "06:00")
    tab.click("North-easterly")
    if each(true, false) { wait(15m) }
    save_sheet(ann, southerly_all_day())
    wait(3s)
    tab.type("Swell in metres", "1.8")
    tab.click("4 stars")
    tab.reload()
    if tab.is_visible("Continue here") { tab.click("Continue here") }
    expect tab.value("Paddled out at") == "12:00" and conditions_in(tab) == "1.8 north_east high"
  })
}

type WayBack = reload | back | later | later_over_new_entries

test "what an unsaved form supplies is never replaced, until it's discarded" {
  play(() => {
    (club, way) = (club_at_noon(), each(WayBack.all))
    var tab = club.bo.open_tab("/log")
    tab.click("North-easterly")
    expect at_time(tab, "09:15") == "1.5 north_east mid"
    match way {
      :reload => tab.reload()
      :back => {
        tab.click("Breaks")
        tab.back()
      }
      :later | :later_over_new_entries => {
        tab.close()
        save_sheet(club.ann, southerly_all_day())
        wait(20m)
        tab = club.bo.open_tab("/log")
        if way is :later_over_new_entries { expect at_time(tab, "06:00") == "2.0 south low" }
        tab.click("Continue here")
      }
    }

    wait(5s)
    expect conditions_in(tab) == "1.5 north_east mid" and hint(tab) == ""
    for at in ["06:00", "04:00"] { expect at_time(tab, at) == "1.5 north_east mid" }
    if way is not :reload { return }

    tab.click("Discard")
    tab.click("Discard them all")
    expect conditions_in(tab) == "1.8 north_east high" and at_time(tab, "06:00") == "1.5 west low"
  })
}

test "a form that starts over, as another tab takes or discards it, follows the sheet again" {
  play(() => {
    Club { bo, reef, .. } = club_at_noon()
    tab = bo.open_tab("/log")
    tab.type("Swell in metres", "2.5")
    for choice in ["Southerly", "Mid tide"] { tab.click(choice) }
    second = bo.open_tab("/log")
    button = each("Continue here", "Discard")
    second.click(button)
    if button == "Continue here" { log_at(second, reef, "4 stars") }

    wait(3s)
    expect at_time(tab, "06:00") == "1.5 west low"
    expect hint(tab) == "Filled in from the day sheet for 5 to 9 am: swell, wind and tide."
    log_at(tab, reef, "2 stars")
    expect saved_at(bo, "06:00") == surf(reef, date: "2027-03-02", tide: :low, rating: 2)
  })
}

test "a form from a forecast starts over with that forecast's break and conditions" {
  play(() => {
    Club { bo, reef, .. } = club_at_noon()
    tab = bo.open_tab("/?swell=1.4&wind=west&tide=mid")
    tab.click("Log a session at Reef")
    tab.type("Swell in metres", "2.5")
    tab.type("Note", "Long lefts")
    bo.open_tab("/log").click("Discard")
    wait(3s)
    expect tab.value("Break") == reef and tab.value("Note") == ""
    expect conditions_in(tab) == "1.4 west mid"
    expect at_time(tab, "06:00") == "1.4 west mid" and hint(tab) == ""
    expect difference(tab) == sheet_has("1.5 m, a westerly and low tide for 5 to 9 am")
  })
}

test "a link to log at a break that's since been retired gives just its conditions" {
  play(() => {
    Club { bo, cap, reef, .. } = club_at_noon()
    forecast = bo.open_tab("/?swell=1.4&wind=west&tide=mid")
    link = forecast.attribute("Log a session at Reef", "href") else panic("it's a link")
    retire(cap, reef)
    tab = bo.open_tab(link)
    expect tab.value("Break") == "" and conditions_in(tab) == "1.4 west mid"
    expect tab.texts(css("option")) == ["Choose a break", "Bombie", "Cove", "The Point"]
  })
}

test "another day's conditions are never left in the form while the new day's are on their way" {
  play(() => {
    club = club_with_sheet()
    save_sheet(club.ann, southerly_all_day(), date: "2027-03-01")
    wait(16h)
    tab = club.bo.open_tab("/log")
    tab.set_network(:offline)
    tab.type("Date", "2027-03-01")
    expect conditions_in(tab) == "- - -"
    tab.set_network(:ok)
    wait(10s)
    expect conditions_in(tab) == "2.0 south high"
  })
}

test "a form that has kept another hour's conditions says so, and is saved as it stands" {
  play(() => {
    Club { bo, reef, .. } = club_at_noon()
    tab = bo.open_tab("/log")
    tab.type("Break", reef)
    for link in ["Breaks", "Log a surf"] { tab.click(link) }
    expect conditions_in(tab) == "1.8 north_east high" and difference(tab) == ""
    expect at_time(tab, "06:00") == "1.8 north_east high"
    expect difference(tab) == sheet_has("1.5 m, a westerly and low tide for 5 to 9 am")
    expect at_time(tab, "04:30") == "1.8 north_east high" and difference(tab) == ""
    tab.type("Paddled out at", "06:00")
    log_at(tab, reef, "3 stars")
    expect saved_at(bo, "06:00")
      == surf(reef, date: "2027-03-02", swell: 1.8, wind: :north_east, tide: :high, rating: 3)

    tab.visit("/logbook/{bo.send(Server.logbook.latest())[0].id}")
    expect tab.value("Paddled out at") == "06:00" and not tab.screen().contains("sheet")
  })
}

test "a link's conditions and the member's own are compared too, but not a swell that can't be read" {
  play(() => {
    tab = club_at_noon().bo.open_tab("/plan")
    tab.click("Bombie, 5 to 7 pm, 5.0 stars")
    tab.click(css("dialog a", showing: "Went out? Log it"))
    said = sheet_has("1.8 m, a north-easterly and high tide for 11 am to 3 pm")
    expect tab.value("Paddled out at") == "12:00" and conditions_in(tab) == "1.8 north_east low"
    expect difference(tab) == said
    tab.click("High tide")
    expect difference(tab) == ""
    for same in ["1.80", "", " 1.8 ", "big", "1.85", "25"] {
      tab.type("Swell in metres", "1.9")
      expect difference(tab) == said
      tab.type("Swell in metres", same)
      expect difference(tab) == ""
    }

    tab.click("No wind")
    expect difference(tab) == said
  })
}

// ## When the sheet may be out

// Gives an open form time to catch up first.
fn warning(tab: BrowserTab) -> Text {
  wait(3s)
  tab.texts(css(".may-be-out")).join("")
}

fn southerly_at(spot_id: Str) -> SessionDetails {
  surf(spot_id, date: "2027-03-02", at: "07:15", swell: 1, wind: :south, tide: :low)
}

const after_southerly =
  "The sheet may be out. The latest session, at 7:15 am, had 1.0 m and a southerly."

test "a form that's dated today has the plan's warning, until the sheet is corrected" {
  play(() => {
    Club { ann, bo, reef, .. } = club_at_noon()
    tab = bo.open_tab("/log")
    expect at_time(tab, "07:30") == "1.5 west low" and warning(tab) == ""
    _ = log_session(ann, southerly_at(reef))
    expect warning(tab) == after_southerly and conditions_in(tab) == "1.5 west low"
    tab.type("Date", "2027-03-01")
    expect warning(tab) == ""
    tab.type("Date", "2027-03-02")
    expect warning(tab) == after_southerly
    lines = [line(5, 1, :south), line(11, 1.8, :north_east)]
    save_sheet(ann, Entries { ..usual_sheet(), lines })
    expect warning(tab) == "" and conditions_in(tab) == "1.0 south low"
  })
}

test "a session that's hidden from a member doesn't warn in their form" {
  play(() => {
    Club { ann, bo, point, .. } = club_at_noon()
    id = log_session(ann, southerly_at(point))
    expect warning(ann.open_tab("/log")) == after_southerly and warning(bo.open_tab("/log")) == ""
    expect not ann.open_tab("/logbook/{id}").screen().contains("sheet")
  })
}

test "the form's warning lasts until midnight, whatever its time, and never stops a save" {
  play(() => {
    Club { ann, bo, reef, .. } = club_at_noon()
    _ = log_session(ann, southerly_at(reef))
    wait(11h + 59m)
    tab = bo.open_tab("/log")
    expect tab.value("Paddled out at") == "23:45" and warning(tab) == after_southerly
    tab.type("Paddled out at", "06:00")
    if each(true, false) {
      wait(1m)
      expect tab.value("Date") == "2027-03-02" and warning(tab) == ""
    }

    log_at(tab, reef, "2 stars")
    expect saved_at(bo, "06:00") == surf(reef, date: "2027-03-02", tide: :low, rating: 2)
  })
}

test "the form warns just when the plan does, and tells no more than the plan's summary" (
  seed: u32,
) {
  set_time_limit(2m)
  play(() => {
    Club { ann, bo, point, reef, .. } = club_at_noon()
    (tab, plan) = (bo.open_tab("/log"), bo.open_tab("/plan"))
    var rng = random.new(seed), is_today = true, logged = List<(TestClient, Text)>()
    for minute in 0..8 {
      match rng.below(8) {
        0 => _ = change_sheet(ann, edit rng)
        1 => {
          is_today = not is_today
          tab.type("Date", if is_today { "2027-03-02" } else { "2027-03-01" })
        }
        2 => if logged.pop() is some((author, id)) { delete_session(author, id) }
        else => {
          author = if rng.below(4) == 0 { copy bo } else { copy ann }
          details = surf(
            if rng.below(2) == 0 { point } else { reef },
            date: "2027-03-02",
            at: "{(4 + rng.below(8)).zero_pad(2)}:0{minute}",
            swell: if rng.below(2) == 0 { 1 } else { 1.5 },
            wind: [Wind.west, Wind.south][rng.below(2)],
          )
          logged.push((copy author, log_session(author, details)))
        }
      }

      said = warning(tab)
      if is_today and plan.is_visible("The sheet may be out.") {
        latest = plan.texts(css(".so-far p"))[0].cut_text("The latest").1 else never
        expect said == "The sheet may be out. The latest session{latest}"
      } else {
        expect said == ""
      }
    }
  })
}

test "on a phone the warning is above the conditions, and a difference is below them" {
  play(() => {
    Club { ann, bo, reef, .. } = club_at_noon()
    _ = log_session(ann, southerly_at(reef))
    tab = bo.open_tab("/log?wind=south")
    tab.resize(320, 700)
    expect warning(tab) == after_southerly
    boxes = [".may-be-out", ".wraps", ".difference"].map(it => tab.bounding_box(css(it)))
    expect boxes[0].y < boxes[1].y < boxes[2].y and not tab.overflows_horizontally(css("html"))
  })
}

// ## A plain version

// `chosen` has the swell, wind and tide that are the member's own, as `conditions_in` gives them.
data PlainForm {
  sheet: DaySheet?,
  is_today: Bool = true,
  hour: Int = 12,
  chosen: List<Text?> = [none, none, none],
}

fn PlainForm.window(self) -> Window? {
  plain_windows(try @sheet).first_where(it => @is_today and it.from <= @hour < it.until)
}

fn PlainForm.on_sheet(self) -> List<Text> {
  match @window()?.conditions {
    some(Conditions { swell, wind, tide }) => ["{swell}", wind.name, tide.name]
    none => ["-", "-", "-"]
  }
}

fn PlainForm.shown(self) -> List<Text> { List.filled_by(3, i => @chosen[i] else @on_sheet()[i]) }

fn PlainForm.difference(self) -> Text {
  window = @window() else return ""
  if every i, text in @shown() { ["-", "big", @on_sheet()[i][..]].has(text) } { return "" }
  Conditions { swell, wind, tide } = window.conditions
  weather = if wind is :calm { "no wind" } else { "a {wind.label.lower_ascii()}" }
  (from, until) = ((window.from - 1) % 12 + 1, (window.until - 1) % 12 + 1)
  hours = if window.until < 12 {
    "{from} to {until} am"
  } else if window.from < 12 {
    "{from} am to {until} pm"
  } else {
    "{from} to {until} pm"
  }

  sheet_has("{swell} m, {weather} and {tide.name} tide for {hours}")
}

fn PlainForm.forget_cleared_swell(edit self) {
  if @chosen[0] == "-" { @chosen[0] = none }
}

fn PlainForm.put_back(edit self) {
  @chosen = @shown().map(text => if text == "-" { none } else { some(text) })
}

const part_names: List<Text> = ["swell", "wind", "tide"]

fn expect_same(tab: BrowserTab, form: PlainForm) {
  expect conditions_in(tab) == form.shown().join(" ") and difference(tab) == form.difference()
  for i, name in part_names {
    expect hint(tab).contains(name) == (form.window() is not none and form.chosen[i] is none)
  }
}

type Step =
  | swell
  | wind
  | tide
  | date
  | time
  | undone_entry
  | new_sheet
  | reload
  | taken
  | taken_and_back
  | discarded

fn take_step(step: Step, edit rng: Rng, club: Club, tab: BrowserTab, edit form: PlainForm) {
  match step {
    :swell => {
      form.chosen[0] = ["1.5", "1.8", "3", "big", "-"][rng.below(5)]
      tab.type("Swell in metres", form.chosen[0] else never)
      if form.chosen[0] == "-" { tab.type("Swell in metres", "") }
    }
    :wind => {
      wind = [Wind.west, Wind.north_east, Wind.calm][rng.below(3)]
      form.chosen[1] = wind.name
      tab.click(wind.label)
    }
    :tide => {
      tide = Tide.all[rng.below(3)]
      form.chosen[2] = tide.name
      tab.click("{tide.label} tide")
    }
    :date => {
      form.is_today = not form.is_today
      tab.type("Date", if form.is_today { "2027-03-02" } else { "2027-03-01" })
      form.forget_cleared_swell()
    }
    :time => {
      form.hour = if rng.below(3) == 0 { 12 } else { rng.below(24) }
      tab.type("Paddled out at", "{form.hour.zero_pad(2)}:00")
      form.forget_cleared_swell()
    }
    :undone_entry => {
      field = rng.below(4)
      match field {
        0 => change_and_change_back(tab, "Paddled out at", "06:30")
        1 => change_and_change_back(tab, "Date", "2027-02-27")
        2 => change_and_change_back(tab, "Break", club.reef)
        else => for note in ["Fun", ""] { tab.type("Note", note) }
      }

      if field < 2 { form.forget_cleared_swell() }
    }
    :new_sheet => {
      sheets: List<DaySheet?> = [none, usual_sheet(), southerly_all_day(), any_sheet(edit rng)]
      form.sheet = sheets[rng.below(sheets.size)]
      if form.sheet is some(sheet) { save_sheet(club.ann, sheet) } else { remove_sheet(club.ann) }
      wait(3s)
    }
    :reload => {
      tab.type("Note", "Pumping")  // so that there's something unsaved
      tab.reload()
      if tab.is_visible("Continue here") { tab.click("Continue here") }
      form.put_back()
    }
    :taken | :taken_and_back | :discarded => {
      tab.type("Note", "Pumping")
      second = club.bo.open_tab("/log")
      if step is not :discarded {
        second.click("Continue here")
        form.put_back()
      }

      if step is :taken_and_back {
        tab.click("Continue here")
        form.put_back()
      } else {
        second.click("Discard")
        if second.is_visible("Discard them all") { second.click("Discard them all") }
        form = PlainForm { sheet: form.sheet }
      }

      second.close()
    }
  }
}

test "the form agrees with a plain version, whatever happens and in any order" (seed: u32) {
  set_time_limit(2m)
  play(() => {
    club = club_at_noon()
    tab = club.bo.open_tab("/log")
    var rng = random.new(seed), form = PlainForm { sheet: usual_sheet() }
    steps = Step.all[..] + [Step.time, :time, :undone_entry, :undone_entry, :new_sheet, :new_sheet]
    for _ in 0..16 {
      take_step(steps[rng.below(steps.size)], edit rng, club, tab, edit form)
      expect_same(tab, form)
    }
  })
}
