import test_tabs { css }
import server/scenarios { TestClient, wait }
import ./account { joined, signed_in }
import ./main { play }
import ./sessions { change_session, delete_session, log_session, surf }
import ./spots { add_spot, captain, retire }

with scenarios

// How many sessions the member can see at each break.
fn counts(member: TestClient) -> List<Int> {
  member.send(Server.reports.summaries()).map(summary => summary.score.count)
}

test "a session opens its break, until it's moved, backdated or deleted" {
  play(() => {
    (ann, bo, cap) = (joined("ann"), joined("bo"), captain())
    (point, reef) = (add_spot(cap, "The Point"), add_spot(cap, "The Reef"))
    _ = (log_session(bo, surf(point)), log_session(bo, surf(reef, at: "09:00")))
    for outsider in [copy ann, cap, signed_in("admin")] { expect counts(outsider) == [0, 0] }

    id = log_session(ann, surf(point))
    expect counts(ann) == [2, 0]
    change_session(ann, id, surf(reef))
    expect counts(ann) == [0, 2]
    change_session(ann, id, surf(reef, date: "2026-03-01"))
    expect counts(ann) == [0, 1]
    change_session(ann, id, surf(reef))
    delete_session(ann, id)
    expect counts(ann) == [0, 0]
  })
}

test "a break closes at the club's midnight, a year after the session" {
  play(() => {
    (ann, bo, point) = (joined("ann"), joined("bo"), add_spot(captain(), "The Point"))
    _ = (log_session(bo, surf(point)), log_session(ann, surf(point, date: "2026-03-02")))
    wait(3h + 55m)
    expect counts(ann) == [2]
    wait(5m)
    expect counts(ann) == [1] and counts(bo) == [2]
  })
}

// ## Through the page

test "each break's card says how the member stands there" with test_tabs {
  play(() => {
    (ann, bo, cap) = (joined("ann"), joined("bo"), captain())
    for i, date in ["2026-04-01", "2026-03-31", "2026-03-02", "2026-03-01"] {
      spot = add_spot(cap, "Break {i}")
      _ = log_session(ann, surf(spot, date: date, rating: 5))
      _ = log_session(bo, surf(spot, at: "0{i}:00", rating: 2))
    }

    _ = log_session(bo, surf(add_spot(cap, "Break 4")))
    retire(cap, add_spot(cap, "Break 5"))
    tab = ann.open_tab("/breaks")
    expect tab.texts(css("main > .spots .badge")) == [
      "Open through 31 Mar 2027",
      "Closes in 30 days",
      "Closes tonight",
      "Closed, last surfed 1 Mar 2026",
      "Locked",
    ]

    expect tab.texts(css("main > .spots .tally")) == [
      "3.5 from 2 sessions",
      "3.5 from 2 sessions",
      "3.5 from 2 sessions",
      "5.0 from 1 of your own",
      "Log a session to see its ratings",
    ]

    expect tab.is_visible("1 retired break")
  })
}
