// A member who closes a break by taking a session back is shown to its contributors.
import calls { Edit }
import tasks
import test_tabs { BrowserTab, css }
import server/scenarios { TestClient, day, kill, start, wait }
import ../share/regions { Region }
import ./club
import ./main { play }
import ./reports
import ./sessions
import ./sharing { Standing }
import ./testing/accounts { captain, joined, rename_member, signed_in }
import ./testing/actions { add_spot, change_session, delete_session, log_session, retire }
import ./testing/clubs { Club, new_club }
import ./testing/samples { surf }

with scenarios

// Ann has a session from February at the Point, the Reef and the Cove.
// Bo and the captain have none.
fn club_that_ann_has_surfed() -> Club {
  club = new_club()
  for i, spot in [copy club.point, copy club.reef, copy club.cove] {
    _ = log_session(club.ann, surf(spot, date: "2027-02-1{i}"))
  }

  club
}

// Bo logs a session at The Point, moves it to Reef, and deletes it.
fn peek(club: Club) {
  id = log_session(club.bo, surf(club.point, date: "2027-02-28"))
  change_session(club.bo, id, surf(club.reef, date: "2027-02-28"))
  delete_session(club.bo, id)
}

fn listed(reader: TestClient, spot: Str) -> List<Text> {
  reader.send(Server.reports.report(spot)).taken_back.map(it => "{it.name} {it.date}")
}

fn log_and_delete(member: TestClient, spot: Str) {
  delete_session(member, log_session(member, surf(spot)))
}

test "a break's page lists whoever has read it with a session and taken that back" with test_tabs {
  play(() => {
    club = club_that_ann_has_surfed()
    peek(club)
    for spot in [club.point, club.reef] {
      tab = club.ann.open_tab("/breaks/{spot}")
      expect tab.is_visible("Sessions taken back")
      expect tab.texts(css(".taken-back li > *")) == ["Bo", "1 Mar 2027"]
    }

    expect not club.ann.open_tab("/breaks/{club.cove}").is_visible("Sessions taken back")
  })
}

test "a listing lasts through a restart, and until the club's midnight on its thirtieth day" {
  set_time_limit(2m)
  play(() => {
    club = club_that_ann_has_surfed()
    peek(club)
    kill()
    start([])
    spots = [copy club.point, copy club.reef]
    expect spots.all(spot => listed(club.ann, spot) == ["Bo 2027-03-01"])
    wait(day * 29)
    wait(3h + 55m)
    expect spots.all(spot => listed(club.ann, spot) == ["Bo 2027-03-01"])
    wait(5m)
    expect spots.all(spot => listed(club.ann, spot) == [])
  })
}

test "a member is left off while the break is open to them, and comes once with their latest date" {
  set_time_limit(2m)
  play(() => {
    club = club_that_ann_has_surfed()
    (ann, bo, point) = (club.ann, club.bo, club.point)
    peek(club)
    wait(day * 2)
    id = log_session(bo, surf(point, date: "2027-03-03"))
    expect listed(ann, point) == [] and listed(ann, club.reef) == ["Bo 2027-03-01"]
    wait(day * 2)
    delete_session(bo, id)
    expect listed(ann, point) == ["Bo 2027-03-05"]

    // A sign-in only lasts for 30 days.
    wait(day * 29)
    expect listed(signed_in("ann"), point) == ["Bo 2027-03-05"]
    wait(day)
    expect listed(signed_in("ann"), point) == []
  })
}

test "a session that's about to run out only hides a listing until it does" {
  play(() => {
    club = club_that_ann_has_surfed()
    peek(club)
    _ = log_session(club.bo, surf(club.point, date: "2026-03-02"))
    expect listed(club.ann, club.point) == []
    wait(day)
    expect listed(club.ann, club.point) == ["Bo 2027-03-01"]
  })
}

test "the newest is first, and ties go by their present names" {
  play(() => {
    club = club_that_ann_has_surfed()
    (cy, di) = (joined("cy"), joined("Di"))
    for member in [copy di, copy club.bo, copy cy] { log_and_delete(member, club.point) }

    // It's now the 2nd at the club, and still the 1st in UTC.
    wait(5h)
    log_and_delete(joined("Zed"), club.point)
    expect listed(club.ann, club.point)
      == ["Zed 2027-03-02", "Bo 2027-03-01", "cy 2027-03-01", "Di 2027-03-01"]
    rename_member(di, "Al")
    expect listed(club.ann, club.point)
      == ["Zed 2027-03-02", "Al 2027-03-01", "Bo 2027-03-01", "cy 2027-03-01"]
  })
}

test "a new time zone doesn't hide a listing or shorten its stay" {
  play(() => {
    club = club_that_ann_has_surfed()

    // It's 12:30 am on the 2nd in Sydney, and 9:30 pm on the 1st in Perth.
    wait(4h + 30m)
    log_and_delete(club.bo, club.point)
    _ = club.cap.send(Server.club.set_region(Edit.of(Region.sydney, Region.perth)))
    expect listed(club.ann, club.point) == ["Bo 2027-03-02"]
    log_and_delete(club.bo, club.point)
    expect listed(club.ann, club.point) == ["Bo 2027-03-02"]
  })
}

test "deleting the last two sessions at once still leaves a listing" {
  play(() => {
    simulate(only: [], () => {
      club = club_that_ann_has_surfed()
      ids = ["06:00", "09:00"].map(at => log_session(club.bo, surf(club.point, at: at)))
      _ = tasks.map_index(2, i => delete_session(club.bo, ids[i]))
      expect listed(club.ann, club.point) == ["Bo 2027-03-01"]
    })
  })
}

test "a correction at a retired break is only listed if it closes the break" {
  play(() => {
    club = club_that_ann_has_surfed()
    (ann, bo, reef) = (club.ann, club.bo, club.reef)
    long_ago = log_session(bo, surf(reef, date: "2024-10-31"))
    recent = log_session(club.cap, surf(reef))
    retire(club.cap, reef)
    change_session(
      bo,
      long_ago,
      each(
        surf(reef, date: "2024-10-30"),
        surf(reef, date: "2024-10-31", at: "09:00"),
        surf(reef, date: "2024-10-31", rating: 1),
        surf(club.cove, date: "2027-02-28"),
      ),
    )
    expect listed(ann, reef) == [] and listed(ann, club.cove) == []
    change_session(club.cap, recent, surf(reef, date: "2026-03-01"))
    expect listed(ann, reef) == ["cap 2027-03-01"]
  })
}

// ## The warning

fn warning_for(spot_name: Str) -> Text {
  "{spot_name} will close to you, and its contributors will see your name there for 30 days."
}

fn click_in_dialog(tab: BrowserTab, label: Str) { tab.click(css("dialog button", text: label)) }

fn standing(member: TestClient, spot: Str) -> Standing {
  member.send(Server.reports.report(spot)).summary.standing
}

test "a member is told which break will close, before a move and before a deletion" with test_tabs {
  play(() => {
    club = club_that_ann_has_surfed()
    id = log_session(club.bo, surf(club.point, date: "2027-02-28"))
    tab = club.bo.open_tab("/logbook/{id}")
    tab.type("Break", club.reef)
    tab.click("Save")
    expect tab.is_visible(warning_for("The Point")) and listed(club.ann, club.point) == []
    tab.click("Save anyway")
    expect tab.address() == "/logbook" and listed(club.ann, club.point) == ["Bo 2027-03-01"]

    // What's been typed but not saved makes no difference to which break that is.
    tab.visit("/logbook/{id}")
    expect not tab.is_visible("Discard")
    tab.type("Break", club.cove)
    tab.click("Delete")
    click_in_dialog(tab, "Cancel")
    expect listed(club.ann, club.reef) == []
    tab.click("Delete")
    expect tab.is_visible(warning_for("Reef"))
    tab.click("Delete it")
    expect tab.address() == "/logbook" and listed(club.ann, club.reef) == ["Bo 2027-03-01"]
  })
}

test "only the last recent session brings a warning, and the member can back out" with test_tabs {
  play(() => {
    club = club_that_ann_has_surfed()
    (ann, bo, point) = (club.ann, club.bo, club.point)
    first = log_session(bo, surf(point, date: "2027-01-10"))
    tab = bo.open_tab("/logbook/{log_session(bo, surf(point, date: "2027-02-28"))}")
    tab.click("Delete")
    expect not tab.screen().contains("close")
    tab.click("Delete it")
    expect tab.address() == "/logbook" and listed(ann, point) == []

    tab.visit("/logbook/{first}")
    tab.type("Date", "2026-03-01")
    tab.click("Save")
    expect tab.is_visible(warning_for("The Point"))
    click_in_dialog(tab, "Cancel")
    expect bo.send(Server.sessions.own(first)).details == surf(point, date: "2027-01-10")
    expect listed(ann, point) == [] and tab.value("Date") == "2026-03-01"
    expect tab.count(css(".form-error")) == 0

    tab.click("Save")
    tab.click("Save anyway")
    expect standing(bo, point) is :lapsed(_) and listed(ann, point) == ["Bo 2027-03-01"]
  })
}

test "a year that runs out by itself brings no warning and no listing" with test_tabs {
  play(() => {
    club = club_that_ann_has_surfed()
    (ann, bo, point) = (club.ann, club.bo, club.point)
    id = log_session(bo, surf(point, date: "2027-01-10"))
    tab = bo.open_tab("/logbook/{id}")
    tab.type("Date", "2026-03-02")
    tab.click("Save")
    expect tab.address() == "/logbook"
    expect standing(bo, point) is :open(_) and listed(ann, point) == []
    wait(day)
    expect standing(bo, point) is :lapsed(_) and listed(ann, point) == []

    expect bo.send(Server.sessions.warning_before_delete(id)) is none
    delete_session(bo, id)
    expect listed(ann, point) == []
  })
}

test "a member is still warned if their other session goes while they're deciding" with test_tabs {
  play(() => {
    club = club_that_ann_has_surfed()
    other = log_session(club.bo, surf(club.point, date: "2027-01-10"))
    tab = club.bo.open_tab("/logbook/{log_session(club.bo, surf(club.point))}")
    tab.click("Delete")
    delete_session(club.bo, other)
    tab.click("Delete it")
    expect tab.is_visible(warning_for("The Point")) and listed(club.ann, club.point) == []
    tab.click("Delete it anyway")
    expect tab.address() == "/logbook" and listed(club.ann, club.point) == ["Bo 2027-03-01"]
  })
}

test "a correction is asked about once and saved once, whatever the network does" with test_tabs {
  play(() => {
    club = club_that_ann_has_surfed()
    tab = club.bo.open_tab("/logbook/{log_session(club.bo, surf(club.point))}")
    tab.type("Break", club.reef)
    for label in ["Save", "Save anyway"] {
      tab.set_network(each(:lost_request(1), :lost_reply(1), :repeat(5s)))
      tab.click(label)
      wait(45s)
    }

    expect tab.address() == "/logbook" and listed(club.ann, club.point) == ["Bo 2027-03-01"]
  })
}

test "going ahead doesn't undo a change from another device" with test_tabs {
  play(() => {
    club = club_that_ann_has_surfed()
    id = log_session(club.bo, surf(club.point))
    tab = club.bo.open_tab("/logbook/{id}")
    tab.type("Date", "2026-03-01")
    tab.click("Save")
    change_session(club.bo, id, surf(club.cove))
    wait(5s)
    tab.click("Save anyway")
    expect club.bo.send(Server.sessions.own(id)).details == surf(club.cove)
    expect tab.address() == "/logbook/{id}" and listed(club.ann, club.cove) == []
  })
}

test "the warning fits a phone, with the longest name that a break can have" with test_tabs {
  play(() => {
    (bo, spot) = (joined("Bo"), add_spot(captain(), "W".repeat(60)))
    tab = bo.open_tab("/logbook/{log_session(bo, surf(spot))}")
    tab.resize(390, 800)
    tab.click("Delete")
    expect tab.is_visible(warning_for("W".repeat(60)))
    expect not tab.overflows_horizontally(css("dialog"))
  })
}
