import test_tabs { BrowserTab, css }
import extra/data_table { Query }
import server/scenarios { TestClient, anonymous, kill, start, wait }
import ../share/conditions { Swell, Tide }
import ../share/day_sheets { Entries }
import ./logbook
import ./main { play }
import ./spots
import ./state { SessionDetails }
import ./testing/accounts { captain, joined }
import ./testing/actions {
  add_spot, change_session, delete_session, log_session, plan_of, retire, save_sheet,
}
import ./testing/clubs { Club, club_at_noon, club_with_sheet }
import ./testing/samples { day, in_words, line, surf, turn, usual_sheet }
import ./testing/screens { enter_usual_sheet }

with scenarios

fn session_on(member: TestClient, date: Str) -> Text {
  rows = member.send(Server.logbook.mine(Query {})).rows
  rows.first_where(it => it.date == day(date))?.id else panic("they didn't surf that day")
}

// Gives another swell to Ann's session in 1.7 m at the Point.
fn correct_point(club: Club, swell: Swell) {
  details = surf(club.point, date: "2027-02-03", swell: swell, tide: :low, rating: 5)
  change_session(club.ann, session_on(club.ann, "2027-02-03"), details)
}

// Moves Ann's only session at the Reef to where its year runs out at midnight. Returns its id.
fn backdate_reef(club: Club) -> Text {
  id = session_on(club.ann, "2027-02-04")
  change_session(club.ann, id, surf(club.reef, date: "2026-03-02", swell: 1.3, rating: 3))
  id
}

fn Slot.in_words(self) -> Text {
  "{@spot.place.name} {@spot.score.average() else never} at {@window.from}"
}

fn picks_of(member: TestClient) -> (Text?, Text?) {
  plan = plan_of(member)
  (plan.best_bet.map(it => it.in_words()), plan.long_shot.map(it => it.in_words()))
}

fn slots_of(member: TestClient) -> List<Text> { plan_of(member).slots.map(it => it.in_words()) }
fn names(places: [Place]) -> List<Text> { places.map(it => it.name) }

test "each member has their own plan from the one sheet, and it lasts through a restart" {
  play(() => {
    club = club_with_sheet()
    for _ in 0..2 {
      (anns, bos) = (plan_of(club.ann), plan_of(club.bo))
      expect anns.windows == windows.of_day(usual_sheet())
      expect slots_of(club.ann) == ["Cove 5.0 at 11", "The Point 4.7 at 5", "Reef 3.7 at 9"]
      expect names(anns.places) == ["Cove", "The Point", "Reef"]
        and names(anns.locked) == ["Bombie"]
      expect picks_of(club.ann) == (some("The Point 4.7 at 5"), some("Cove 5.0 at 11"))
      expect names(bos.places) == ["Bombie", "Reef"] and names(bos.locked) == ["Cove", "The Point"]
      expect picks_of(club.bo) == (some("Bombie 5.0 at 17"), none)
      kill()
      start([])
    }

    expect club.ann.send(Server.plans.on_day(day("2027-03-03"))).plan is none
    expect plan_of(anonymous()) fails e and e.kind is :signed_out
  })
}

test "a window leaves the plan as it ends" {
  play(() => {
    ann = club_with_sheet().ann
    wait(12h + 59m)
    expect picks_of(ann).0 == "The Point 4.7 at 5" and plan_of(ann).windows.size == 5
    wait(1m)
    expect picks_of(ann).0 == "Reef 3.7 at 9" and plan_of(ann).windows[0].from == 9
    expect names(plan_of(ann).places) == ["Cove", "Reef", "The Point"]
    wait(2h)
    expect picks_of(ann) == (none, some("Cove 5.0 at 11"))
    wait(4h)
    expect picks_of(ann) == (none, none)
    expect in_words(plan_of(ann).windows)
      == ["15-17 1.8 north_east mid", "17-19 1.8 north_east low"]
    wait(4h)
    expect plan_of(ann).windows.is_empty()
    wait(11h)
    expect plan_of(ann).windows.is_empty()
  })
}

test "a session that's a metre out makes a forecast a long shot, and an earlier window wins a tie" {
  play(() => {
    club = club_with_sheet()
    correct_point(club, 2.4)
    expect picks_of(club.ann).0 == "The Point 4.7 at 5"
    correct_point(club, 2.5)
    expect picks_of(club.ann) == (some("Reef 3.7 at 9"), some("Cove 5.0 at 11"))
    retire(club.cap, club.cove)
    expect picks_of(club.ann) == (some("Reef 3.7 at 9"), some("The Point 4.7 at 5"))
    plan = plan_of(club.ann)
    expect names(plan.places + plan.locked) == ["The Point", "Reef", "Bombie"]

    correct_point(club, 1.7)
    save_sheet(club.ann, Entries { ..usual_sheet(), lines: [line(5, 1.5, :west)] })
    expect slots_of(club.ann)
      == ["The Point 4.7 at 5", "The Point 4.7 at 17", "Reef 3.7 at 9", "Reef 3.7 at 15"]
    expect picks_of(club.ann) == (some("The Point 4.7 at 5"), none)
  })
}

test "forecasts tie by sessions, swell, window and name, and an equal average is no long shot" {
  play(() => {
    (ann, cap) = (joined("ann"), captain())
    surfs: List<(Text, Int, Swell, Tide)> = [
      ("A", 1, 1.5, :low),
      ("B", 2, 1.6, :low),
      ("C", 2, 1.5, :mid),
      ("e", 2, 1.5, :low),
      ("D", 2, 1.5, :low),
      ("F", 3, 2.4, :mid),
      ("h", 1, 1.5, :high),
      ("G", 1, 1.5, :high),
    ]

    for i, (name, count, swell, tide) in surfs {
      spot = add_spot(cap, name)
      for n in 0..count {
        _ = log_session(ann, surf(spot, at: "0{i}:0{n}", swell: swell, tide: tide))
      }
    }

    save_sheet(ann, Entries { turns: [turn(:low, "05:00")], lines: [line(5, 1.5, :west)] })
    expect names(plan_of(ann).places) == ["F", "D", "e", "C", "B", "A", "G", "h"]
    expect picks_of(ann) == (some("F 4.0 at 8"), none)
  })
}

test "what's open goes by today, whichever day is planned" {
  play(() => {
    club = club_with_sheet()
    at_reef = backdate_reef(club)
    expect slots_of(club.ann).has("Reef 3.7 at 9")
    expect not plan_of(club.ann).places.any(it => it.is_lapsed)
    wait(9h)
    plan = plan_of(club.ann)
    expect slots_of(club.ann).last() == "Reef 3.0 at 9"
    expect plan.slots.last()?.spot.sessions.map(it => it.id) == [at_reef]
    expect names(plan.places.filter(it => it.is_lapsed)) == ["Reef"]
  })
}

test "saving a sheet opens no break, and the plan doesn't tell whether anyone has surfed" {
  play(() => {
    club = club_with_sheet()
    cap = club.cap
    save_sheet(cap, usual_sheet())
    if each(true, false) {
      for member in [club.ann, club.bo] {
        for row in member.send(Server.logbook.mine(Query {})).rows {
          delete_session(member, row.id)
        }
      }
    }

    expect plan_of(cap) == Plan {
      windows: windows.of_day(usual_sheet()),
      slots: [],
      places: [],
      locked: cap.send(Server.spots.list())
        .map(it => Place { id: it.id, name: it.details.name, is_lapsed: false }),
      best_bet: none,
      long_shot: none,
    }
  })
}

// ## Through the page

fn pick_shown(tab: BrowserTab, class: Str) -> List<Text> {
  tab.texts(css(".{class} :is(.title, .name, .when, .stars strong)"))
}

test "the page shows the picks, the windows and each break's forecasts" with test_tabs {
  play(() => {
    club = club_with_sheet()
    tab = club.ann.open_tab("/plan")
    expect tab.is_visible("Plan for Tuesday, 2 March 2027")
    expect pick_shown(tab, "best-bet") == ["Best bet", "The Point", "5 to 9 am", "4.7"]
    expect pick_shown(tab, "long-shot") == ["Long shot", "Cove", "11 am to 3 pm", "5.0?"]
    expect tab.texts(css(".windows .cell > *")).chunks(4).map(cell => cell.join(" ")) == [
      "5–9am 1.5 m W Low tide",
      "9–11am 1.5 m W Mid tide",
      "11am–3pm 1.8 m NE High tide",
      "3–5pm 1.8 m NE Mid tide",
      "5–7pm 1.8 m NE Low tide",
    ]
    expect tab.texts(css(".place h2, .place strong")).chunks(6).map(row => row.join(" "))
      == ["Cove – – 5.0? – –", "The Point 4.7 – – – –", "Reef – 3.7 – – –"]
    expect tab.texts(css(".locked a")) == ["Bombie"] and tab.count(css(".badge")) == 0

    bos = club.bo.open_tab("/plan")
    expect pick_shown(bos, "best-bet") == ["Best bet", "Bombie", "5 to 7 pm", "5.0"]
    expect pick_shown(bos, "long-shot") == []
    expect club.cap.open_tab("/plan").has_text(css(".picks"), "begin with your first session")
  })
}

test "choosing a forecast shows its sessions and warnings" with test_tabs {
  play(() => {
    club = club_with_sheet()
    correct_point(club, 2.5)
    tab = club.ann.open_tab("/plan")
    tab.click("The Point, 5 to 9 am, 4.7 stars, a rough guide")
    expect tab.texts(css("dialog hgroup > *")) == ["5 to 9 am", "1.5 m, westerly, low tide"]
    expect tab.texts(css("dialog .swell strong")) == ["1.5 m", "1.4 m", "2.5 m"]
    expect tab.texts(css("dialog .badge")) == ["Swell differs by up to 1.0 m"]
    tab.click("Close")
    tab.click(css(".long-shot"))
    expect tab.texts(css("dialog .byline")) == ["You, 7 Feb 2027"]
    expect tab.texts(css("dialog .badge")) == ["Only 1 match"]
  })
}

test "a forecast that isn't sound is marked, and the plan then says what that means"
    with test_tabs {
  play(() => {
    (ann, cap) = (joined("ann"), captain())
    (point, reef) = (add_spot(cap, "The Point"), add_spot(cap, "Reef"))
    save_sheet(ann, usual_sheet())
    wait(16h)
    _ = log_session(ann, at_high_tide(point, "2027-02-01", 1.7))
    _ = log_session(ann, at_high_tide(point, "2027-02-02", 1.8))
    biggest = log_session(ann, at_high_tide(point, "2027-02-03", 2.7))
    tab = ann.open_tab("/plan")
    expect forecasts_shown(tab) == ["The Point", "4.0"] and tab.count(css(".legend")) == 0

    _ = log_session(ann, at_high_tide(reef, "2027-02-04", 1.8))
    wait(3s)
    expect forecasts_shown(tab) == ["The Point", "4.0", "Reef", "4.0?"]
    expect tab.is_visible("The Point, 11 am to 3 pm, 4.0 stars")
    expect tab.is_visible("Reef, 11 am to 3 pm, 4.0 stars, a rough guide")
    expect tab.has_text(css(".legend"), "? means a rough guide: fewer than three sessions, or one")

    change_session(ann, biggest, at_high_tide(point, "2027-02-03", 2.8))
    wait(3s)
    expect forecasts_shown(tab) == ["The Point", "4.0?", "Reef", "4.0?"]
  })
}

fn at_high_tide(spot: Str, date: Str, swell: Swell) -> SessionDetails {
  surf(spot, date: date, swell: swell, wind: :north_east, tide: :high)
}

fn forecasts_shown(tab: BrowserTab) -> List<Text> {
  tab.texts(css(".place :is(h2, button strong)"))
}

test "an open plan follows the clock, and says when there's nothing left to pick" with test_tabs {
  play(() => {
    club = club_with_sheet()
    _ = backdate_reef(club)
    wait(12h + 59m)
    tab = club.ann.open_tab("/plan?day=2027-03-02")
    expect tab.texts(css(".place:has(.badge) :is(h2, .badge, button strong)"))
      == ["Reef", "Lapsed: your sessions only", "3.0?"]
    tab.click(css(".best-bet"))
    wait(65s)
    expect tab.count(css(".best-bet, dialog[open]")) == 0
    expect tab.texts(css(".place h2")) == ["Cove", "Reef", "The Point"]

    tab.hide()
    wait(6h)
    tab.show()
    expect tab.has_text(css(".picks"), "There's no best bet or long shot. No session that you can")
    tab.hide()
    wait(24h)
    tab.show()
    expect tab.has_text(css(".picks"), "ended at 7 pm") and tab.is_visible("See the day sheet")
  })
}

test "a member picks a day that has no sheet, enters one, and gets its plan" with test_tabs {
  play(() => {
    tab = club_with_sheet().ann.open_tab("/plan")
    expect tab.texts(css("[role=tab]"))
      == ["Today 1", "Tue 2", "Wed 3", "Thu 4", "Fri 5", "Sat 6", "Sun 7"]
    tab.click("Sun 7")
    expect tab.is_visible("There's no sheet for this day.") and tab.count(css(".pick")) == 0
    tab.click("Enter the day sheet")
    enter_usual_sheet(tab)
    tab.click("Save sheet")
    tab.reload()
    expect tab.is_visible("Plan for Sunday, 7 March 2027") and tab.count(css(".pick")) == 2
  })
}

test "a link to a day beyond the week adds that day, and offers no sheet for it" with test_tabs {
  play(() => {
    tab = club_at_noon().bo.open_tab("/plan?day=2027-03-20")
    expect tab.texts(css("[role=tab]"))
      == ["Today 2", "Wed 3", "Thu 4", "Fri 5", "Sat 6", "Sun 7", "Mon 8", "Sat 20"]
    expect tab.is_visible("There's no sheet for this day.")
    expect tab.count(css("a[href^='/sheets']")) == 0
  })
}

test "on a phone the picks come first, and are in view with the day's conditions" with test_tabs {
  play(() => {
    tab = club_with_sheet().ann.open_tab("/plan")
    tab.resize(390, 700)
    boxes = [".best-bet", ".long-shot", ".windows"].map(it => tab.bounding_box(css(it)))
    expect boxes[0].y < boxes[1].y < boxes[2].y and boxes[2].y + boxes[2].height < 600.0
    expect not tab.overflows_horizontally(css("[role=tablist]"))
    tab.click(css(".best-bet"))
    expect not tab.overflows_horizontally(css("dialog[open]"))
  })
}

test "the first screen leads to today's plan, or from 7 pm to tomorrow's" with test_tabs {
  play(() => {
    ann = club_with_sheet().ann
    tab = ann.open_tab("/")
    tab.click("See tomorrow's plan")
    expect tab.is_visible("Plan for Tuesday, 2 March 2027")
    tab.close()

    wait(22h + 59m)
    (first, later) = (ann.open_tab("/"), ann.open_tab("/"))
    first.click("See today's plan")
    expect first.is_visible("Plan for Tuesday, 2 March 2027")
    wait(65s)
    expect later.texts(css(".way-to-plan strong")) == ["Wednesday, 3 March 2027"]
    later.click("Enter tomorrow's sheet")
    expect later.address() == "/sheets/2027-03-03"

    later.click("Today")
    later.click("Other days")
    expect later.is_visible("Plan for Wednesday, 3 March 2027")
  })
}
