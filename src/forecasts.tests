import test_tabs { BrowserTab, css }
import server/scenarios { TestClient, becomes_true, wait }
import ./main { play }
import ./testing/accounts { captain, joined }
import ./testing/actions { add_spot, change_session, log_session, retire }
import ./testing/samples { surf }

with scenarios

// Ann has surfed the Point and Main Beach lately, the Bombie too long ago, and the Cove only in
// another wind. She has never surfed the Reef, and the Wreck is retired. Returns Ann and Bo.
fn club_with_history() -> (TestClient, TestClient) {
  (ann, bo, cap) = (joined("ann"), joined("bo"), captain())
  (point, beach) = (add_spot(cap, "The Point"), add_spot(cap, "Main Beach"))
  (bombie, cove) = (add_spot(cap, "Bombie"), add_spot(cap, "The Cove"))
  (reef, wreck) = (add_spot(cap, "The Reef"), add_spot(cap, "The Wreck"))
  for details in [
    surf(point, date: "2027-01-01", swell: 1.7, rating: 4, note: "Long walls"),
    surf(beach, date: "2027-01-02", wind: :east, rating: 5),
    surf(bombie, date: "2026-03-01", swell: 2.5, rating: 3),
    surf(cove, date: "2027-01-04", wind: :north, rating: 5),
    surf(wreck, date: "2027-01-05", rating: 5),
  ] {
    _ = log_session(ann, details)
  }

  for details in [
    surf(point, date: "2025-02-01", swell: 1.5, rating: 5),
    surf(point, date: "2027-02-02", swell: 1.3, rating: 5),
    surf(point, date: "2026-12-03", swell: 1.3, rating: 1),
    surf(point, date: "2027-02-04", tide: :low, rating: 1),
    surf(beach, date: "2027-02-05", swell: 1.6, rating: 2),
    surf(beach, date: "2027-02-06", swell: 0.4, rating: 3),
    surf(bombie, date: "2027-02-07", rating: 5),
    surf(reef, date: "2027-02-08", rating: 5),
  ] {
    _ = log_session(bo, details)
  }

  retire(cap, wreck)
  (ann, bo)
}

fn outlook_for(member: TestClient) -> Outlook {
  conditions = Conditions { swell: 1.5, wind: :west, tide: :mid }
  member.send(Server.forecasts.outlook(conditions)) else panic("the conditions were given")
}

fn ranking(outlook: Outlook) -> List<Text> {
  outlook.ranked.map(it => "{it.place.name} {it.score.stars}/{it.score.count}")
}

test "each member's ranking uses just the sessions that they may see" {
  play(() => {
    (ann, bo) = club_with_history()
    anns = outlook_for(ann)
    expect ranking(anns) == ["The Point 14/3", "Bombie 3/1", "Main Beach 5/2"]
    expect anns.unmatched.map(it => it.name) == ["The Cove"]
    expect anns.locked.map(it => it.name) == ["The Reef"]
    expect ranking(outlook_for(bo))
      == ["The Reef 5/1", "The Point 14/3", "Bombie 8/2", "Main Beach 5/2"]

    newcomers = outlook_for(joined("cy"))
    expect newcomers.ranked.is_empty() and newcomers.locked.size == 5
  })
}

test "correcting a session doesn't put it ahead of one that was logged later" {
  play(() => {
    (ann, bo, point) = (joined("ann"), joined("bo"), add_spot(captain(), "The Point"))
    first = log_session(ann, surf(point))
    wait(1m)
    second = log_session(bo, surf(point))
    wait(1m)
    change_session(ann, first, surf(point, rating: 5))
    expect outlook_for(ann).ranked[0].sessions.map(it => it.id) == [second, first]
  })
}

// ## Through the page

fn enter_conditions(tab: BrowserTab) {
  tab.type("Swell in metres", "1.5")
  tab.click("Westerly")
  tab.click("Mid tide")
}

test "the page ranks the breaks, and shows the sessions behind each" with test_tabs {
  play(() => {
    tab = club_with_history().0.open_tab("/")
    enter_conditions(tab)
    expect tab.is_visible("1.5 m, westerly, mid tide")
    expect tab.texts(css(".rank")) == ["1", "2", "3"]
    expect tab.texts(css(".forecast h3")) == ["The Point", "Bombie", "Main Beach"]
    expect tab.texts(css(".score strong")) == ["4.7", "3.0", "2.5"]
    expect tab.texts(css(".verdict")) == ["Firing", "Fun", "Fun"]

    best = ".forecast:nth-child(1)"
    expect tab.texts(css("{best} .byline"))
      == ["bo, 1 Feb 2025", "bo, 2 Feb 2027", "You, 1 Jan 2027"]
    expect tab.texts(css("{best} .swell strong")) == ["1.5 m", "1.3 m", "1.7 m"]
    expect tab.texts(css("{best} .swell small")) == ["same size", "0.2 m smaller", "0.2 m bigger"]
    expect tab.count(css("{best} .lit")) == 14 and tab.texts(css(".note")) == ["Long walls"]

    expect tab.count(css("{best} .badge")) == 0
    expect tab.texts(css(".forecast:nth-child(2) .badge")) == [
      "Your own sessions only, until you log a new one",
      "Only 1 match",
      "Swell differs by up to 1.0 m",
    ]
    expect tab.texts(css(".forecast:nth-child(3) .badge"))
      == ["Only 2 matches", "Swell differs by up to 1.1 m"]
    expect tab.texts(css(".unmatched a")) == ["The Cove"]
      and tab.texts(css(".locked a")) == ["The Reef"]

    tab.click("Breaks")
    tab.click("Today")
    expect tab.is_visible("1.5 m, westerly, mid tide")
    tab.click("Low tide")
    tab.reload()
    expect tab.texts(css(".score strong")) == ["1.0"] and tab.is_checked("Low tide")
  })
}

test "a swell that can't be read is explained, and no old ranking stays up" with test_tabs {
  play(() => {
    tab = club_with_history().0.open_tab("/?swell=1.&wind=west&tide=mid")
    expect tab.count(css(".forecast")) == 3
    for typed in ["head high", "21", "-1", "1.25"] {
      tab.type("Swell in metres", typed)
      expect tab.is_visible("Enter 0 to 20 metres, to the nearest tenth.")
      expect tab.count(css(".forecast")) == 0
    }
  })
}

test "a session that's logged from a forecast reaches another member's open screen" with test_tabs {
  play(() => {
    (ann, bo) = club_with_history()
    (anns, bos) = (ann.open_tab("/"), bo.open_tab("/?swell=1.5&wind=west&tide=mid"))
    enter_conditions(anns)
    anns.click("Log a session at Main Beach")
    anns.click("5 stars")
    anns.click("Log session")
    expect becomes_true(15s, () => bos.texts(css(".score strong")) == ["5.0", "4.7", "4.0", "3.3"])
  })
}

test "the first screen has the latest sessions that a member may see, and offers today's conditions"
    with test_tabs {
  play(() => {
    (ann, bo) = club_with_history()
    point =
      ann.send(Server.logbook.latest()).last_where(it => it.spot_name == "The Point") else never
    _ = log_session(bo, surf(point.spot_id, swell: 2.2, wind: :calm, tide: :low, rating: 3))

    // Bo's sessions at the Bombie and the Reef are hidden, and Ann's at the Wreck is retired.
    tab = ann.open_tab("/")
    expect tab.texts(css(".latest a"))
      == ["The Point", "Main Beach", "Main Beach", "The Point", "The Point", "The Cove"]
    expect tab.texts(css(".latest small"))[0] == "bo, today · 2.2 m, no wind, low tide"
    expect tab.count(css(".latest button")) == 1
    tab.click("Use these conditions, from The Point at 6:00 am")
    expect tab.value("Swell in metres") == "2.2" and tab.texts(css(".score strong")) == ["3.0"]

    expect joined("cy").open_tab("/").has_text(css("main"), "begin with your first session")
  })
}

test "a lapsed member isn't told that nobody has surfed their break in today's wind"
    with test_tabs {
  play(() => {
    (ann, bo, point) = (joined("ann"), joined("bo"), add_spot(captain(), "The Point"))
    _ = log_session(ann, surf(point, date: "2025-01-01", wind: :east))
    _ = log_session(bo, surf(point))
    tab = ann.open_tab("/?swell=1.5&wind=west&tide=mid")
    expect not tab.has_text(css(".empty"), "Be the first")
  })
}

test "with no match, the page speaks for the whole club just if all my breaks are open"
    with test_tabs {
  play(() => {
    (ann, cap) = (joined("ann"), captain())
    are_open = [each(true, false), each(true, false)]
    for i, is_open in are_open {
      date = if is_open { "2027-01-01" } else { "2025-01-01" }
      _ = log_session(ann, surf(add_spot(cap, "Break {i}"), date: date, at: "0{i}:00", wind: :east))
    }

    tab = ann.open_tab("/?swell=1.5&wind=west&tide=mid")
    expect tab.has_text(css(".empty"), "Be the first") == not are_open.has(false)
    expect tab.has_text(css(".empty"), "your year has run out") == are_open.has(false)
  })
}

test "a break with a long name doesn't push the first screen off a phone" with test_tabs {
  play(() => {
    _ = add_spot(captain(), "Second Reef, out past the old lighthouse at the north end")
    tab = joined("ann").open_tab("/?swell=1.5&wind=west&tide=mid")
    tab.resize(390, 800)
    expect tab.count(css(".locked a")) == 1 and not tab.overflows_horizontally(css("html"))
  })
}
