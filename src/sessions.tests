import random
import tasks
import test_tabs { BrowserTab, css }
import server/scenarios { TestClient, anonymous, kill, start, wait }
import ../share/conditions { Conditions, Rating, Swell, Tide, Wind }
import ./main { play }
import ./reports
import ./spots
import ./testing/accounts { captain, joined }
import ./testing/actions {
  add_spot, change_session, delete_session, find_spot, log_session, retire,
}
import ./testing/samples { surf }
import ./testing/screens { sign_in_by_form }

with scenarios

test "a member logs a session, corrects it and deletes it" {
  play(() => {
    (ann, point) = (joined("ann"), add_spot(captain(), "The Point"))
    id = log_session(ann, surf(point, rating: 2))
    change_session(ann, id, surf(point, rating: 5))
    kill()
    start([])
    expect ann.send(Server.sessions.own(id)).details == surf(point, rating: 5)
    delete_session(ann, id)
    expect ann.send(Server.sessions.own(id)) fails e and e.kind is :not_found
  })
}

test "nobody else can open, change or delete a session, not even a captain" {
  play(() => {
    (ann, cap) = (joined("ann"), captain())
    details = surf(add_spot(cap, "The Point"))
    id = log_session(ann, details)
    _ = log_session(cap, details)
    expect cap.send(Server.sessions.own(id)) fails e and e.kind is :not_found
    expect cap.send(Server.sessions.update(id, Edit.of(details, details))) fails e
      and e.kind is :not_found
    expect cap.send(Server.sessions.delete(Seen.of(OwnSession { id, details }))) fails e
      and e.kind is :not_found
    expect log_session(anonymous(), details) fails e and e.kind is :signed_out
  })
}

test "a session can't start in the future, by the club's clock" {
  play(() => {
    (ann, point) = (joined("ann"), add_spot(captain(), "The Point"))
    id = log_session(ann, surf(point, at: "20:00"))
    expect log_session(ann, surf(point, at: "20:30")) fails e and e.message.contains("later than")
    expect log_session(ann, surf(point, date: "2027-03-02")) fails e
      and e.message.contains("hasn't come yet")
    expect change_session(ann, id, surf(point, date: "9999-12-31")) fails e
      and e.message.contains("hasn't come yet")

    // It's now 7 am on the 2nd at the club, and still the 1st in UTC.
    wait(11h)
    _ = log_session(ann, surf(point, date: "2027-03-02"))
  })
}

test "a retired break takes no new sessions, but its old ones can be corrected" {
  play(() => {
    (ann, cap) = (joined("ann"), captain())
    (point, reef) = (add_spot(cap, "The Point"), add_spot(cap, "The Reef"))
    (at_point, at_reef) = (log_session(ann, surf(point)), log_session(ann, surf(reef, at: "09:00")))
    retire(cap, reef)
    expect log_session(ann, surf(reef, at: "12:00")) fails e and e.message.contains("retired")
    expect change_session(ann, at_point, surf(reef)) fails e and e.message.contains("retired")
    expect log_session(ann, surf("nowhere", at: "12:00")) fails e and e.kind is :not_found
    change_session(ann, at_reef, surf(reef, at: "09:00", rating: 1))
  })
}

test "a new date doesn't reopen a retired break" {
  play(() => {
    (ann, cap) = (joined("ann"), captain())
    reef = add_spot(cap, "Reef")
    details = surf(reef, date: "2024-10-31")
    id = log_session(ann, details)
    retire(cap, reef)
    expect change_session(ann, id, surf(reef, date: each("2027-02-28", "2024-11-01"))) fails e
      and e.message.contains("retired")
    expect ann.send(Server.sessions.own(id)).details == details
    expect ann.send(Server.reports.report(reef)).summary.standing is :lapsed(_)
  })
}

type Correction = earlier | later_that_day | new_rating | moved | brought_back

test "every other correction at a retired break is accepted" {
  play(() => {
    (ann, cap) = (joined("ann"), captain())
    (reef, cove) = (add_spot(cap, "Reef"), add_spot(cap, "Cove"))
    id = log_session(ann, surf(reef, date: "2024-10-31"))
    retire(cap, reef)
    details = match each(Correction.all) {
      :earlier => surf(reef, date: "2024-10-30")
      :later_that_day => surf(reef, date: "2024-10-31", at: "09:00")
      :new_rating => surf(reef, date: "2024-10-31", rating: 1)
      :moved => surf(cove, date: "2027-02-28")
      :brought_back => {
        cap.send(Server.spots.set_retired(Seen.of(find_spot(cap, reef)), false))
        surf(reef, date: "2027-02-28")
      }
    }

    change_session(ann, id, details)
    expect ann.send(Server.sessions.own(id)).details == details
  })
}

test "a surf that's logged from three devices at once is saved once" {
  play(() => {
    simulate(only: [], () => {
      (ann, point) = (joined("ann"), add_spot(captain(), "The Point"))
      replies = tasks.map_index(3, _ => ann.post_call(Server.sessions.log(surf(point))))
      expect replies.count(reply => reply.status() == 200) == 1
      expect replies.count(reply => reply.contains("already logged")) == 2
    })
  })
}

test "a session isn't changed or deleted from a screen that's out of date" {
  play(() => {
    (ann, point) = (joined("ann"), add_spot(captain(), "The Point"))
    seen = ann.send(Server.sessions.own(log_session(ann, surf(point))))
    change_session(ann, seen.id, surf(point, note: "Saw a dolphin"))
    late_edit = Edit.of(seen.details, surf(point, rating: 1))
    expect ann.send(Server.sessions.update(seen.id, late_edit)) fails e
      and e.code == "changed_elsewhere"
    expect ann.send(Server.sessions.delete(Seen.of(seen))) fails e and e.code == "changed_elsewhere"
  })
}

test "a session is saved once, even if the server crashes or its disk fails" {
  set_time_limit(2m)
  play(() => {
    (ann, point) = (joined("ann"), add_spot(captain(), "The Point"))
    same_call = ann.with_header("idempotency-key", "dawn-surf")
    _ = simulate(() => same_call.post_call(Server.sessions.log(surf(point))))
    id = log_session(same_call, surf(point))
    expect ann.send(Server.sessions.own(id)).details == surf(point) and sessions_seen_by(ann) == 1
  })
}

test "a session can't be moved onto the start of another" {
  play(() => {
    (ann, point) = (joined("ann"), add_spot(captain(), "The Point"))
    (_, later) = (log_session(ann, surf(point)), log_session(ann, surf(point, at: "09:00")))
    expect change_session(ann, later, surf(point)) fails e and e.message.contains("already logged")
  })
}

// ## Through the page

fn fill_in(tab: BrowserTab, spot_id: Str) {
  tab.type("Break", spot_id)
  tab.type("Swell in metres", "1.8")
  for choice in ["South-westerly", "High tide", "5 stars"] { tab.click(choice) }
}

fn sessions_seen_by(member: TestClient) -> Int {
  member.send(Server.reports.summaries()).sum(summary => summary.score.count)
}

test "a session is logged once, whatever the network does" with test_tabs {
  play(() => {
    (ann, point) = (joined("ann"), add_spot(captain(), "The Point"))
    tab = ann.open_tab("/log")
    expect tab.value("Date") == "2027-03-01" and tab.value("Paddled out at") == "20:00"
    fill_in(tab, point)
    tab.set_network(each(:ok, :lost_request(1), :lost_reply(1), :repeat(5s)))
    tab.click("Log session")
    wait(45s)
    expect sessions_seen_by(ann) == 1 and tab.address() == "/breaks/{point}"
  })
}

test "the form says that a session's year runs from the day surfed" with test_tabs {
  play(() => {
    tab = joined("ann").open_tab("/log")
    expect tab.has_text(css("hgroup"), "for a year from the day that you surfed.")
  })
}

test "each mistake is explained, and what was entered stays" with test_tabs {
  play(() => {
    (ann, point) = (joined("ann"), add_spot(captain(), "The Point"))
    tab = ann.open_tab("/log?spot={point}")
    tab.type("Swell in metres", "1.5")
    tab.click("Log session")
    expect tab.count(css(".field-error")) == 3

    fill_in(tab, point)
    tab.type("Swell in metres", "25")
    tab.click("Log session")
    expect tab.texts(css(".field-error")) == ["Enter the swell in metres, from 0 to 20."]
    tab.type("Swell in metres", "2.5")
    tab.type("Date", "1927-03-01")
    tab.click("Log session")
    expect tab.texts(css(".field-error")) == ["Check the year."]
    tab.type("Date", "2027-03-02")
    tab.click("Log session")
    expect tab.texts(css(".field-error")) == ["That day hasn't come yet. Log it after your surf."]
    expect tab.is_checked("South-westerly") and sessions_seen_by(ann) == 0
  })
}

test "a member is told if the break was retired while their form was on its way" with test_tabs {
  play(() => {
    (ann, cap) = (joined("ann"), captain())
    (point, _) = (add_spot(cap, "The Point"), add_spot(cap, "The Reef"))
    tab = ann.open_tab("/log")
    fill_in(tab, point)
    tab.set_network(:late_request(2s))
    tab.click("Log session")
    retire(cap, point)
    wait(10s)
    expect tab.has_text(css("body"), "The Point has been retired") and sessions_seen_by(ann) == 0
  })
}

test "a later date at a retired break is explained beside the date" with test_tabs {
  play(() => {
    (ann, cap) = (joined("ann"), captain())
    reef = add_spot(cap, "Reef")
    id = log_session(ann, surf(reef, date: "2024-10-31"))
    retire(cap, reef)
    tab = ann.open_tab("/logbook/{id}")
    tab.type("Date", "2027-02-28")
    tab.click("Save")
    expect tab.texts(css(".field-error"))
      == ["Reef has been retired, so a session there can't be given a later date."]
    expect tab.attribute("Date", "aria-invalid") == "true"
  })
}

test "the edit screen starts from what was saved, and saves each part" with test_tabs {
  play(() => {
    (ann, point) = (joined("ann"), add_spot(captain(), "The Point"))
    id = log_session(ann, surf(point))
    tab = ann.open_tab("/logbook/{id}")
    expect ["Westerly", "Mid tide", "4 stars"].all(choice => tab.is_checked(choice))
    fill_in(tab, point)
    tab.type("Paddled out at", "07:15")
    tab.click("Save")
    expect ann.send(Server.sessions.own(id)).details
      == surf(point, at: "07:15", swell: 1.8, wind: :south_west, tide: :high, rating: 5)

    tab.visit("/logbook/{id}")
    tab.click("Delete")
    tab.click("Delete it")
    expect sessions_seen_by(ann) == 0 and tab.address() == "/logbook"
  })
}

test "a second session starts from a clean form" with test_tabs {
  play(() => {
    (ann, point) = (joined("ann"), add_spot(captain(), "The Point"))
    tab = ann.open_tab("/log")
    fill_in(tab, point)
    tab.type("Note", "Pumping")
    tab.click("Log session")
    tab.click("Log a surf")
    expect tab.value("Note") == "" and not tab.is_checked("5 stars")
  })
}

test "a form that's been filled in is still filled in after a reload" with test_tabs {
  play(() => {
    (ann, point) = (joined("ann"), add_spot(captain(), "The Point"))
    tab = ann.open_tab("/log")
    fill_in(tab, point)
    tab.type("Note", "Best in years")
    tab.reload()
    expect tab.value("Swell in metres") == "1.8" and tab.value("Note") == "Best in years"
    expect ["South-westerly", "High tide", "5 stars"].all(choice => tab.is_checked(choice))
  })
}

// Returns all that's in the session form.
fn entries(tab: BrowserTab) -> List<Text> {
  ["Break", "Date", "Paddled out at", "Swell in metres", "Note"].map(label => tab.value(label))
    + choices().filter(label => tab.is_checked(label))
}

// The labels of the radio buttons.
fn choice_groups() -> List<List<Text>> {
  [
    Tide.all.map(tide => "{tide.label} tide"),
    Wind.all.map(wind => Text(wind.label)),
    List.filled_by(5, i => (i + 1).with_noun("star", "stars")),
  ]
}

fn choices() -> List<Text> { choice_groups().flat_map(group => group) }

type Interruption = reload | back | closed_tab

test "nothing that's entered in a session's form is lost to an interruption" (seed: u32)
    with test_tabs {
  set_time_limit(2m)
  play(() => {
    (ann, cap) = (joined("ann"), captain())
    spot_ids = [add_spot(cap, "The Point"), add_spot(cap, "The Reef")]
    var rng = random.new(seed)
    address: Text = ["/log", "/logbook/{log_session(ann, surf(spot_ids[0]))}"][rng.below(2)]
    var tab = ann.open_tab(address)
    tab.type("Note", "Best in years")
    for _ in 0..8 {
      match rng.below(8) {
        0 => tab.type("Break", spot_ids[rng.below(2)])
        1 => tab.type("Date", "2027-02-1{rng.below(10)}")
        2 => tab.type("Paddled out at", "0{rng.below(10)}:30")
        3 => tab.type("Swell in metres", "2.{rng.below(10)}")
        else => tab.click(choices()[rng.below(choices().size)])
      }
    }

    entered = entries(tab)
    delay = [5s, 20m][rng.below(2)]  // The form suggests a new time every quarter of an hour.
    match Interruption.all[rng.below(Interruption.all.size)] {
      :reload => {
        wait(delay)
        tab.reload()
      }
      :back => {
        tab.click("Breaks")
        wait(delay)
        tab.back()
      }
      :closed_tab => {
        tab.close()
        wait(delay)
        tab = ann.open_tab(address)
      }
    }

    wait(5s)
    if tab.is_visible("Continue here") { tab.click("Continue here") }
    expect entries(tab) == entered
  })
}

test "what was entered is dropped by Cancel, and by signing out" with test_tabs {
  play(() => {
    (ann, point) = (joined("ann"), add_spot(captain(), "The Point"))
    address: Text = "/logbook/{log_session(ann, surf(point))}"
    tab = ann.open_tab(address)
    tab.type("Note", "Sharky")
    tab.reload()
    expect tab.is_visible("Discard")
    way_out = each("Cancel", "Sign out")
    tab.click(way_out)
    if way_out == "Sign out" { sign_in_by_form(tab, "ann", "a-password") }
    tab.visit(address)
    expect tab.value("Note") == "" and not tab.is_visible("Discard")
  })
}

test "a note can still be copied if its session is deleted on another device" with test_tabs {
  play(() => {
    (ann, point) = (joined("ann"), add_spot(captain(), "The Point"))
    id = log_session(ann, surf(point))
    tab = ann.open_tab("/logbook/{id}")
    tab.type("Note", "Best in years")
    delete_session(ann, id)
    wait(5s)
    tab.reload()
    expect tab.has_text(css("main"), "isn't in your logbook")
    expect tab.has_text(css("main"), "Best in years")
  })
}

test "deleting a session leaves no word of its unsaved changes" with test_tabs {
  play(() => {
    (ann, point) = (joined("ann"), add_spot(captain(), "The Point"))
    tab = ann.open_tab("/logbook/{log_session(ann, surf(point))}")
    tab.type("Note", "Sharky")
    tab.click("Delete")
    tab.click("Delete it")
    expect tab.address() == "/logbook" and not tab.screen().contains("Sharky")
  })
}

test "an arrow key in the tides doesn't change the wind" with test_tabs {
  play(() => {
    (ann, point) = (joined("ann"), add_spot(captain(), "The Point"))
    tab = ann.open_tab("/log")
    fill_in(tab, point)
    tab.press_in("High tide", "right")
    expect tab.is_checked("South-westerly") and tab.is_checked("Low tide")
  })
}

test "on each screen, the arrow keys go round one group of choices and change no other"
    with test_tabs {
  play(() => {
    (ann, point) = (joined("ann"), add_spot(captain(), "The Point"))
    id = log_session(ann, surf(point))
    tab = ann.open_tab(each("/", "/log", "/logbook/{id}"))
    groups = choice_groups().filter(group => tab.is_visible(group[0]))
    expect groups.sum(group => group.size) == tab.count(css("input[type=radio]"))
    for group in groups { tab.click(group[0]) }
    for group in groups {
      for i, label in group {
        tab.press_in(label, "down")
        expect tab.is_checked(group[(i + 1) % group.size])
      }

      expect groups.all(it => tab.is_checked(it[0]))
    }
  })
}
