import test_tabs { css }
import server/scenarios { TestClient, anonymous }
import ../share/day_sheets { Entries }
import ./account
import ./main { play }
import ./testing/accounts { captain, joined, signed_in }
import ./testing/actions { add_spot, delete_session, find_spot, log_session, retire, save_sheet }
import ./testing/samples { blanks, line, respell, surf, turn }

fn rename(client: TestClient, id: Str, name: Str) {
  _ = client.send(Server.spots.update(id, Edit.of(find_spot(client, id).details, SpotDetails {
    name,
  })))
}

test "only a captain adds a break, and only members see the list" with scenarios {
  play(() => {
    ann = joined("ann")
    _ = add_spot(captain(), "The Point")
    expect add_spot(ann, "Secret Reef") fails e and e.kind is :forbidden
    expect ann.send(Server.spots.list()).map(spot => spot.details.name) == ["The Point"]
    expect anonymous().send(Server.spots.list()) fails e and e.kind is :signed_out
  })
}

test "a name can't be used twice, whatever its capitals or spacing" with scenarios {
  play(() => {
    cap = captain()
    _ = add_spot(cap, "The Point")
    expect add_spot(cap, " the  POINT ") fails e
      and e.message == "The club already has a break called The Point."
  })
}

test "a name that's pasted with a no-break space is still the same name" with scenarios {
  play(() => {
    cap = captain()
    _ = add_spot(cap, "The Point")
    expect add_spot(cap, "The\u{a0}Point") fails e and e.message.contains("already has a break")
  })
}

test "a name is taken however it's written, and a different one is free" (seed: u32)
    with scenarios {
  play(() => {
    cap = captain()
    _ = add_spot(cap, respell("Café Left", seed +% 1))
    other = add_spot(cap, respell("Cafe Left", seed))
    again = respell("Café Left", seed)
    expect add_spot(cap, again) fails e and e.message.contains("already has a break")
    expect rename(cap, other, again) fails e and e.message.contains("already has a break")
  })
}

test "a name has to have something that shows" with scenarios {
  play(() => {
    cap = captain()
    point = add_spot(cap, "The Point")

    // The rest don't fit the type, so they can't be sent.
    for blank in blanks.filter_map(it => state.SpotName.of(it)) {
      expect add_spot(cap, blank) fails e and e.kind is :invalid
      expect rename(cap, point, blank) fails e and e.kind is :invalid
    }
  })
}

test "a member sees the breaks in the order of their names" with scenarios, test_tabs {
  play(() => {
    (cap, tab) = (captain(), joined("ann").open_tab("/breaks"))
    expect tab.is_visible("The captain hasn't added any breaks yet.")
    for name in ["The Point", "bombie", "Main Beach"] { _ = add_spot(cap, name) }
    tab.reload()
    expect tab.texts(css("main h2")) == ["bombie", "Main Beach", "The Point"]
  })
}

test "a break can keep its own name, but can't take a retired one's" with scenarios {
  play(() => {
    cap = captain()
    (point, reef) = (add_spot(cap, "The Point"), add_spot(cap, "The Reef"))
    retire(cap, reef)
    rename(cap, point, "THE POINT")
    expect rename(cap, point, "the reef") fails e
      and e.message == "The club already has a retired break called The Reef."
  })
}

test "a member isn't offered the captain's screen, and is refused its calls"
    with scenarios, test_tabs {
  play(() => {
    (ann, point) = (joined("ann"), add_spot(captain(), "The Point"))
    expect rename(ann, point, "Ann's Point") fails e and e.kind is :forbidden
    expect retire(ann, point) fails e and e.kind is :forbidden
    tab = ann.open_tab("/")
    expect not tab.is_visible("Club")
    tab.visit("/club")
    expect not tab.is_visible("Add a break")
  })
}

test "a captain adds a break, edits it, retires it and brings it back" with scenarios, test_tabs {
  play(() => {
    tab = captain().open_tab("/club")
    tab.click("Add a break")
    tab.type("Name", "The Pont")
    tab.click("Save")
    tab.click("Edit The Pont")
    tab.type("Name", "The Point")
    tab.type("Description", "A long right.")
    tab.click("Save")
    expect tab.texts(css("li strong")) == ["The Point"] and tab.is_visible("A long right.")

    tab.click("Retire The Point")
    tab.click("Retire it")
    expect tab.is_visible("Retired")
    tab.click("Bring back The Point")
    expect not tab.is_visible("Retired")
  })
}

test "one captain doesn't undo another's change from an old screen" with scenarios {
  play(() => {
    (cap, admin) = (captain(), signed_in("admin"))
    point = add_spot(cap, "The Point")
    seen = find_spot(cap, point)
    rename(admin, point, "North Point")
    late_edit = Edit.of(seen.details, SpotDetails { name: "South Point" })
    expect cap.send(Server.spots.update(point, late_edit)) fails e and e.code == "changed_elsewhere"
    expect cap.send(Server.spots.set_retired(Seen.of(seen), true)) fails e
      and e.code == "changed_elsewhere"
  })
}

test "every screen fits a phone, with the longest names and notes and no spaces in them"
    with scenarios, test_tabs {
  set_time_limit(2m)
  play(() => {
    (cap, ann) = (captain(), joined("ann"))
    _ = ann.send(Server.account.rename(Edit.of("ann", "W".repeat(100))))
    ids = ["A", "B", "C", "D"].map(letter => cap.send(Server.spots.add(SpotDetails {
      name: letter.repeat(60),
      description: "W".repeat(300),
    })))

    // The captain has a forecast at A, has lapsed at B and never surfed C, and D is retired.
    note = "W".repeat(500)
    _ = log_session(ann, surf(ids[0], note: note))
    own = log_session(cap, surf(ids[0], note: note))
    _ = log_session(cap, surf(ids[1], date: "2020-01-01", wind: :east))
    retire(cap, ids[3])

    // Bo is listed at A as having taken a session back.
    bo = joined("bo")
    _ = bo.send(Server.account.rename(Edit.of("bo", "M".repeat(100))))
    delete_session(bo, log_session(bo, surf(ids[0])))

    busy_day = Entries {
      turns: [turn(:low, "06:00"), turn(:high, "12:00"), turn(:low, "18:00")],
      lines: List.filled_by(6, i => line(5 + 2 * i, if i % 2 == 0 { 19.9 } else { 20 }, :west)),
    }

    save_sheet(bo, busy_day)

    tab = cap.open_tab("/")
    tab.resize(390, 800)
    var too_wide = List<Text>()
    for address in [
      "/",
      "/?swell=1.5&wind=west&tide=mid",
      "/plan",
      "/sheets/2027-03-02",
      "/breaks",
      "/breaks/{ids[0]}",
      "/breaks/{ids[1]}",
      "/log",
      "/logbook",
      "/logbook/{own}",
      "/club",
      "/people",
      "/account",
    ] {
      tab.visit(address)
      if tab.overflows_horizontally(css("html")) { too_wide.push(address) }
    }

    expect too_wide == []
  })
}
