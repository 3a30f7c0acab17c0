import calls { Edit }
import test_tabs { css }
import server/scenarios { TestClient, becomes_true, wait }
import ../share/regions { Region }
import ./club
import ./main { play }
import ./testing/accounts { captain, joined, signed_in }
import ./testing/actions { add_spot, change_session, delete_session, log_session, retire }
import ./testing/samples { surf }
import ./testing/screens { column }

with scenarios

// How many sessions the member can see at each break.
fn counts(member: TestClient) -> List<Int> {
  member.send(Server.reports.summaries()).map(summary => summary.score.count)
}

test "a session opens its break, until it's moved, backdated or deleted" {
  play(() => {
    (ann, bo, cap) = (joined("ann"), joined("bo"), captain())
    (point, reef) = (add_spot(cap, "The Point"), add_spot(cap, "The Reef"))
    _ = (log_session(bo, surf(point)), log_session(bo, surf(reef, at: "09:00")))
    for outsider in [copy ann, cap, signed_in("admin")] { expect counts(outsider) == [0, 0] }

    id = log_session(ann, surf(point))
    expect counts(ann) == [2, 0]
    change_session(ann, id, surf(reef))
    expect counts(ann) == [0, 2]
    change_session(ann, id, surf(reef, date: "2026-03-01"))
    expect counts(ann) == [0, 1]
    change_session(ann, id, surf(reef))
    delete_session(ann, id)
    expect counts(ann) == [0, 0]
  })
}

test "a break closes at the club's midnight, a year after the session" {
  play(() => {
    (ann, bo, point) = (joined("ann"), joined("bo"), add_spot(captain(), "The Point"))
    _ = (log_session(bo, surf(point)), log_session(ann, surf(point, date: "2026-03-02")))
    wait(3h + 55m)
    expect counts(ann) == [2]
    wait(5m)
    expect counts(ann) == [1] and counts(bo) == [2]
  })
}

test "a session that a new time zone puts in the future opens its break once that day comes" {
  play(() => {
    (ann, bo, cap) = (joined("ann"), joined("bo"), captain())
    point = add_spot(cap, "The Point")
    _ = log_session(bo, surf(point))

    // It's 12:30 am on the 2nd in Sydney, and 9:30 pm on the 1st in Perth.
    wait(4h + 30m)
    _ = log_session(ann, surf(point, date: "2027-03-02", at: "00:15"))
    expect counts(ann) == [2]
    _ = cap.send(Server.club.set_region(Edit.of(Region.sydney, Region.perth)))
    expect counts(ann) == [1]
    wait(2h + 30m)
    expect counts(ann) == [2]
  })
}

// ## Through the page

test "a screen that's left open overnight drops the ratings that have locked" with test_tabs {
  play(() => {
    (ann, bo, point) = (joined("ann"), joined("bo"), add_spot(captain(), "The Point"))
    _ = (log_session(bo, surf(point)), log_session(ann, surf(point, date: "2026-03-02")))
    tab = ann.open_tab("/breaks/{point}")
    expect column(tab, 2) == ["bo", "You"]
    tab.hide()
    wait(9h)
    tab.show()
    expect becomes_true(15s, () => column(tab, 2) == ["You"])
  })
}

test "each break's card says how the member stands there" with test_tabs {
  play(() => {
    (ann, bo, cap) = (joined("ann"), joined("bo"), captain())
    for i, date in ["2026-04-01", "2026-03-31", "2026-03-02", "2026-03-01"] {
      spot = add_spot(cap, "Break {i}")
      _ = log_session(ann, surf(spot, date: date, rating: 5))
      _ = log_session(bo, surf(spot, at: "0{i}:00", rating: 2))
    }

    _ = log_session(bo, surf(add_spot(cap, "Break 4")))
    retire(cap, add_spot(cap, "Break 5"))
    tab = ann.open_tab("/breaks")
    expect tab.texts(css("main > .spots .badge")) == [
      "Open through 31 Mar 2027",
      "Locks in 30 days",
      "Locks tonight",
      "Lapsed, last surfed 1 Mar 2026",
      "Locked",
    ]

    expect tab.texts(css("main > .spots .tally")) == [
      "3.5 from 2 sessions",
      "3.5 from 2 sessions",
      "3.5 from 2 sessions",
      "5.0 from 1 of your own",
      "Log a session to see its ratings",
    ]

    expect tab.is_visible("1 retired break")
  })
}

test "a break's page shows its ratings by wind, tide and swell" with test_tabs {
  play(() => {
    (ann, bo, point) = (joined("ann"), joined("bo"), add_spot(captain(), "The Point"))
    _ = log_session(ann, surf(point, at: "05:00", swell: 0.9, tide: :low, rating: 1))
    _ = log_session(bo, surf(point, at: "06:00", swell: 1, rating: 4))
    _ = log_session(bo, surf(point, at: "07:00", swell: 1.4, rating: 5))
    _ = log_session(bo, surf(point, at: "08:00", swell: 20, wind: :east, tide: :high, rating: 3))

    tab = ann.open_tab("/breaks/{point}")
    expect tab.is_visible("Averages 3.3 stars from 4 sessions")
    expect tab.texts(css("[aria-label='Ratings by wind and tide'] tbody td"))
      == ["E", "–", "–", "3.0 (1)", "W", "1.0 (1)", "4.5 (2)", "–"]
    expect tab.texts(css(".bars dt"))
      == ["0.0–0.9 m", "1.0–1.4 m", "1.5–1.9 m", "2.0–2.4 m", "2.5–2.9 m", "3.0 m and up"]
    expect tab.texts(css(".bars .figure")) == ["1.0 (1)", "4.5 (2)", "–", "–", "–", "3.0 (1)"]
    expect tab.attribute(css(".bar.heat-5"), "style")?.contains("90%") == true

    expect column(tab, 2) == ["bo", "bo", "bo", "You"]
    expect tab.count(css("[aria-label=Sessions] tbody a")) == 1
  })
}

test "a break's page opens with a session, and closes when that's deleted elsewhere"
    with test_tabs {
  play(() => {
    (ann, bo, point) = (joined("ann"), joined("bo"), add_spot(captain(), "The Point"))
    _ = log_session(bo, surf(point, note: "Perfect banks"))
    tab = ann.open_tab("/breaks/{point}")
    expect tab.has_text(css("main"), "You haven't logged a session here.")

    _ = log_session(ann, surf(point, date: "2025-06-01", note: "Long ago"))
    expect becomes_true(15s, () => column(tab, 7) == ["Long ago"])
    expect tab.has_text(css("main"), "this page shows only your own")

    recent = log_session(ann, surf(point, at: "09:00", note: "Back again"))
    expect becomes_true(15s, () => column(tab, 7) == ["Back again", "Perfect banks", "Long ago"])
    delete_session(ann, recent)
    expect becomes_true(15s, () => column(tab, 7) == ["Long ago"])
  })
}
