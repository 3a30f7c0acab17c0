import test_tabs { BrowserTab, css }
import server/scenarios { TestClient, kill, start, wait }
import ../share/conditions { Tide }
import ../share/day_sheets { Entries }
import ./main { play }
import ./plans { Plan }
import ./testing/actions {
  add_spot, change_session, delete_session, log_session, plan_of, remove_sheet, retire, save_sheet,
  sheet_on,
}
import ./testing/clubs { Club, club_at_noon }
import ./testing/samples { line, surf, usual_sheet }

with scenarios, test_tabs

fn log_today(member: TestClient, spot: Str, at: Str, swell: Swell, wind: Wind) -> Text {
  wait(1s)  // so that no two sessions are logged at the same moment
  log_session(member, surf(spot, date: "2027-03-02", at: at, swell: swell, wind: wind, tide: :low))
}

// Gives an open plan time to catch up first.
fn so_far_in(tab: BrowserTab) -> List<Text> {
  wait(3s)
  tab.texts(css(".so-far p"))
}

const one_at_six = "1 session so far today. The latest, at 6:00 am, had 1.5 m and a westerly."
const two_by_seven = "2 sessions so far today. The latest, at 7:15 am, had 1.0 m and a southerly."

const not_westerly =
  "The sheet may be out. It has 1.5 m and a westerly for that time. Correct the sheet"

test "only today's plan has the summary, once it has a sheet and a session" {
  play(() => {
    Club { ann, bo, point, .. } = club_at_noon()
    tab = ann.open_tab("/plan")
    expect so_far_in(tab) == []
    _ = log_session(bo, surf(point, date: "2027-03-01", at: "18:00"))
    expect so_far_in(tab) == []
    _ = log_today(bo, point, "06:00", 1.5, :west)
    expect so_far_in(tab) == [one_at_six] and so_far_in(bo.open_tab("/plan")) == [one_at_six]

    save_sheet(ann, usual_sheet(), date: "2027-03-03")
    tomorrow = ann.open_tab("/plan?day=2027-03-03")
    expect so_far_in(tomorrow) == [] and tomorrow.count(css(".windows")) == 1
    remove_sheet(ann)
    expect so_far_in(tab) == [] and tab.is_visible("There's no sheet for this day.")
  })
}

test "a corrected sheet ends the warning, and the summary counts retired breaks until midnight" {
  play(() => {
    Club { ann, bo, cap, point, reef, .. } = club_at_noon()
    _ = log_today(bo, point, "07:15", 1.0, :south)
    _ = log_today(ann, reef, "06:00", 1.5, :west)
    tab = ann.open_tab("/plan?day=2027-03-02")
    expect so_far_in(tab) == [two_by_seven, not_westerly]
    lines = [line(5, 1.0, :south), line(11, 1.8, :north_east)]
    save_sheet(ann, Entries { ..usual_sheet(), lines })
    expect so_far_in(tab) == [two_by_seven]
    retire(cap, each(reef, point))
    expect so_far_in(tab) == [two_by_seven]
    tab.close()

    wait(7h)
    evening = ann.open_tab("/plan?day=2027-03-02")
    expect so_far_in(evening) == [two_by_seven] and evening.has_text(css(".picks"), "ended at 7 pm")
    evening.close()

    wait(4h + 59m)
    night = ann.open_tab("/plan?day=2027-03-02")
    expect so_far_in(night) == [two_by_seven]
    wait(1m)
    expect so_far_in(night) == []
  })
}

test "the summary leaves out the sessions at a break that isn't open to its member" {
  play(() => {
    Club { ann, bo, cap, point, reef, .. } = club_at_noon()
    if each(true, false) { _ = log_session(cap, surf(point, date: "2026-03-02")) }
    _ = log_today(bo, point, "07:15", 1.0, :south)
    tab = cap.open_tab("/plan")
    expect so_far_in(tab) == []

    _ = log_today(ann, reef, "06:00", 1.5, :west)
    _ = log_session(cap, surf(reef))
    expect so_far_in(tab) == [one_at_six]
    opener = log_session(cap, surf(point, at: "09:00"))
    expect so_far_in(tab) == [two_by_seven, not_westerly]
    delete_session(cap, opener)
    retire(cap, point)
    expect so_far_in(tab) == [one_at_six]
  })
}

test "the summary follows a correction, and puts each kind of wind into words" {
  play(() => {
    Club { ann, bo, point, .. } = club_at_noon()
    id = log_today(bo, point, "00:00", 0, :calm)
    tab = ann.open_tab("/plan")
    expect so_far_in(tab)
      == ["1 session so far today. The latest, at 12:00 am, had 0.0 m and no wind."]
    change_session(bo, id, surf(point, date: "2027-03-02", at: "04:05", swell: 20, wind: :east))
    expect so_far_in(tab)
      == ["1 session so far today. The latest, at 4:05 am, had 20.0 m and an easterly."]
    change_session(bo, id, surf(point, date: "2027-03-01"))
    expect so_far_in(tab) == []
  })
}

test "the warning goes by the session surfed last, leads to the sheet, and changes nothing else" {
  play(() => {
    Club { ann, bo, point, reef, .. } = club_at_noon()
    high = surf(point, date: "2027-02-20", swell: 1.8, wind: :north_east, tide: :high)
    _ = log_session(ann, high)
    (sheet, plan) = (sheet_on(ann), plan_of(ann))
    _ = log_today(bo, point, "07:15", 1.0, :south)
    _ = log_today(ann, reef, "06:00", 1.5, :west)
    for _ in 0..2 {
      tab = ann.open_tab("/plan")
      expect so_far_in(tab) == [two_by_seven, not_westerly]
      expect plan.long_shot is not none and Plan { ..plan_of(ann), so_far: none } == plan
      tab.click("Correct the sheet")
      expect tab.address() == "/sheets/2027-03-02" and sheet_on(ann) == sheet
      tab.close()
      kill()
      start([])
    }
  })
}

test "it warns of another wind or half a metre of swell, and not of the tide" {
  play(() => {
    Club { ann, bo, point, .. } = club_at_noon()
    id = log_today(bo, point, "07:15", 1.5, :west)
    tab = ann.open_tab("/plan")
    cases: List<(Swell, Wind, Tide, Bool)> = [
      (1.1, :west, :low, false),
      (1.9, :west, :low, false),
      (1.0, :west, :low, true),
      (2.0, :west, :low, true),
      (1.5, :south_west, :low, true),
      (1.5, :calm, :low, true),
      (1.5, :west, :high, false),
    ]

    for (swell, wind, tide, warns) in cases {
      details = surf(point, date: "2027-03-02", at: "07:15", swell: swell, wind: wind, tide: tide)
      change_session(bo, id, details)
      expect so_far_in(tab)[1..] == if warns { [not_westerly] } else { [] }
    }
  })
}

test "a session is compared with the window that holds its start, if any does" {
  play(() => {
    Club { ann, bo, point, .. } = club_at_noon()
    id = log_today(bo, point, "10:59", 1.5, :west)
    tab = ann.open_tab("/plan")
    expect so_far_in(tab)
      == ["1 session so far today. The latest, at 10:59 am, had 1.5 m and a westerly."]
    change_session(bo, id, surf(point, date: "2027-03-02", at: "11:00"))
    expect so_far_in(tab) == [
      "1 session so far today. The latest, at 11:00 am, had 1.5 m and a westerly.",
      "The sheet may be out. It has 1.8 m and a north-easterly for that time. Correct the sheet",
    ]

    change_session(bo, id, surf(point, date: "2027-03-02", at: "04:30", swell: 3, wind: :south))
    expect so_far_in(tab)
      == ["1 session so far today. The latest, at 4:30 am, had 3.0 m and a southerly."]
    tab.close()

    wait(8h)
    for (at, from) in [("04:59", none), ("05:00", some(5)), ("18:59", some(17)), ("19:00", none)] {
      _ = log_today(bo, point, at, 3, :south)
      expect plan_of(ann).so_far is some(shown) and shown.disputed.map(it => Int(it.from)) == from
    }
  })
}

test "of two sessions that start together, the one logged later counts until it's deleted" {
  play(() => {
    Club { ann, bo, point, reef, .. } = club_at_noon()
    (first, second) = each((reef, point), (point, reef))
    _ = log_today(ann, first, "07:15", 1.5, :west)
    id = log_today(bo, second, "07:15", 1.0, :south)
    tab = ann.open_tab("/plan")
    expect so_far_in(tab) == [two_by_seven, not_westerly]
    delete_session(bo, id)
    expect so_far_in(tab)
      == ["1 session so far today. The latest, at 7:15 am, had 1.5 m and a westerly."]
  })
}

test "on a phone the summary and its warning are in view, between the picks and the plan" {
  play(() => {
    Club { ann, bo, point, .. } = club_at_noon()
    _ = log_session(bo, surf(point, swell: 1.8, wind: :north_east, tide: :high))
    _ = log_today(bo, point, "11:00", 19.9, :south_west)
    tab = ann.open_tab("/plan")
    tab.resize(390, 700)
    boxes = [".picks", ".so-far", ".plan"].map(it => tab.bounding_box(css(it)))
    expect boxes[0].y < boxes[1].y < boxes[2].y < 600.0
    expect so_far_in(tab).size == 2 and not tab.overflows_horizontally(css("html"))
  })
}
