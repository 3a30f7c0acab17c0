import test_tabs { BrowserTab, css }
import server/scenarios { TestClient, wait }
import ./account { joined }
import ./main { play }
import ./sessions { change_session, delete_session, log_session, surf }
import ./sheets { remove_sheet, save_sheet }
import ./spots { add_spot, captain, retire }
import ./windows { usual_sheet }

with scenarios, test_tabs

data Club { ann: TestClient, bo: TestClient, cap: TestClient, point: Text, reef: Text }

// It's noon on 2 March, which has the usual sheet. Both breaks are open to Ann and Bo.
fn club_at_noon() -> Club {
  (ann, bo, cap) = (joined("ann"), joined("bo"), captain())
  (point, reef) = (add_spot(cap, "The Point"), add_spot(cap, "Reef"))
  for member in [copy ann, copy bo] {
    _ = log_session(member, surf(point, date: "2027-02-20", wind: :calm))
    _ = log_session(member, surf(reef, date: "2027-02-21", wind: :calm))
  }

  save_sheet(ann, usual_sheet())
  wait(16h)
  Club { ann, bo, cap, point, reef }
}

fn log_today(member: TestClient, spot: Str, at: Str, swell: Swell, wind: Wind) -> Text {
  wait(1s)  // so that no two sessions are logged at the same moment
  log_session(member, surf(spot, date: "2027-03-02", at: at, swell: swell, wind: wind, tide: :low))
}

// Gives an open plan time to catch up first.
fn lines_in(tab: BrowserTab) -> List<Text> {
  wait(3s)
  tab.texts(css(".so-far p"))
}

const one_at_six = "1 session so far today. The latest, at 6:00 am, had 1.5 m and a westerly."
const two_by_seven = "2 sessions so far today. The latest, at 7:15 am, had 1.0 m and a southerly."

test "only today's plan has the line, once it has a sheet and a session" {
  play(() => {
    Club { ann, bo, point, .. } = club_at_noon()
    tab = ann.open_tab("/plan")
    expect lines_in(tab) == []
    _ = log_session(bo, surf(point, date: "2027-03-01", at: "18:00"))
    expect lines_in(tab) == []
    _ = log_today(bo, point, "06:00", 1.5, :west)
    expect lines_in(tab) == [one_at_six] and lines_in(bo.open_tab("/plan")) == [one_at_six]

    save_sheet(ann, usual_sheet(), date: "2027-03-03")
    tomorrow = ann.open_tab("/plan?day=2027-03-03")
    expect lines_in(tomorrow) == [] and tomorrow.count(css(".windows")) == 1
    remove_sheet(ann)
    expect lines_in(tab) == [] and tab.is_visible("There's no sheet for this day.")
  })
}

test "the line counts a retired break's sessions, and lasts until midnight" {
  play(() => {
    Club { ann, bo, cap, point, reef } = club_at_noon()
    _ = log_today(bo, point, "07:15", 1.0, :south)
    _ = log_today(ann, reef, "06:00", 1.5, :west)
    tab = ann.open_tab("/plan?day=2027-03-02")
    expect lines_in(tab) == [two_by_seven]
    retire(cap, each(reef, point))
    expect lines_in(tab) == [two_by_seven]

    tab.hide()
    wait(7h)
    tab.show()
    expect lines_in(tab) == [two_by_seven] and tab.has_text(css(".picks"), "ended at 7 pm")
    tab.hide()
    wait(4h + 59m)
    tab.show()
    expect lines_in(tab) == [two_by_seven]
    wait(1m)
    expect lines_in(tab) == []
  })
}

test "the line leaves out the sessions at a break that isn't open to its member" {
  play(() => {
    Club { ann, bo, cap, point, reef } = club_at_noon()
    if each(true, false) { _ = log_session(cap, surf(point, date: "2026-03-02")) }
    _ = log_today(bo, point, "07:15", 1.0, :south)
    tab = cap.open_tab("/plan")
    expect lines_in(tab) == []

    _ = log_today(ann, reef, "06:00", 1.5, :west)
    _ = log_session(cap, surf(reef))
    expect lines_in(tab) == [one_at_six]
    opener = log_session(cap, surf(point, at: "09:00"))
    expect lines_in(tab) == [two_by_seven]
    delete_session(cap, opener)
    retire(cap, point)
    expect lines_in(tab) == [one_at_six]
  })
}

test "the line follows a correction, and puts each kind of wind into words" {
  play(() => {
    Club { ann, bo, point, .. } = club_at_noon()
    id = log_today(bo, point, "00:00", 0, :calm)
    tab = ann.open_tab("/plan")
    expect lines_in(tab)
      == ["1 session so far today. The latest, at 12:00 am, had 0.0 m and no wind."]
    change_session(bo, id, surf(point, date: "2027-03-02", at: "04:05", swell: 20, wind: :east))
    expect lines_in(tab)
      == ["1 session so far today. The latest, at 4:05 am, had 20.0 m and an easterly."]
    change_session(bo, id, surf(point, date: "2027-03-01"))
    expect lines_in(tab) == []
  })
}
