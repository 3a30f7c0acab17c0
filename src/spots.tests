import test_tabs { css }
import server/scenarios { TestClient, anonymous }
import ./account { joined }
import ./main { play }
import ./people { invited }

pub fn captain() -> TestClient { invited("cap", :captain).0 }

// Returns the new break's id.
pub fn add_spot(client: TestClient, name: Str) -> Text {
  client.send(Server.spots.add(SpotDetails { name }))
}

test "only a captain adds a break, and only members see the list" with scenarios {
  play(() => {
    ann = joined("ann")
    _ = add_spot(captain(), "The Point")
    expect add_spot(ann, "Secret Reef") fails e and e.kind is :forbidden
    expect ann.send(Server.spots.list()).map(spot => spot.details.name) == ["The Point"]
    expect anonymous().send(Server.spots.list()) fails e and e.kind is :signed_out
  })
}

test "a name can't be used twice, whatever its capitals or spacing" with scenarios {
  play(() => {
    cap = captain()
    _ = add_spot(cap, "The Point")
    expect add_spot(cap, " the  POINT ") fails e
      and e.message == "The club already has a break called The Point."
  })
}

test "a member sees the breaks in the order of their names" with scenarios, test_tabs {
  play(() => {
    (cap, tab) = (captain(), joined("ann").open_tab("/"))
    expect tab.is_visible("The captain hasn't added any breaks yet.")
    for name in ["The Point", "bombie", "Main Beach"] { _ = add_spot(cap, name) }
    tab.reload()
    expect tab.texts(css("main h2")) == ["bombie", "Main Beach", "The Point"]
  })
}
