// A member who closes a break by taking a session back is shown to its contributors.
import test_tabs { css }
import server/scenarios { TestClient }
import ./account { joined }
import ./main { play }
import ./sessions { change_session, delete_session, log_session, surf }
import ./spots { add_spot, captain }

with scenarios

// Ann has a session from February at each break. Bo and the captain have none.
data Club { ann: TestClient, bo: TestClient, cap: TestClient, point: Text, reef: Text, cove: Text }

fn new_club() -> Club {
  (ann, bo, cap) = (joined("Ann"), joined("Bo"), captain())
  (point, reef, cove) = (add_spot(cap, "The Point"), add_spot(cap, "Reef"), add_spot(cap, "Cove"))
  for i, spot in [copy point, copy reef, copy cove] {
    _ = log_session(ann, surf(spot, date: "2027-02-1{i}"))
  }

  Club { ann, bo, cap, point, reef, cove }
}

// Bo logs a session at The Point, moves it to Reef, and deletes it.
fn Club.peek(self) {
  id = log_session(@bo, surf(@point, date: "2027-02-28"))
  change_session(@bo, id, surf(@reef, date: "2027-02-28"))
  delete_session(@bo, id)
}

test "a break's page lists whoever has read it with a session and taken that back" with test_tabs {
  play(() => {
    club = new_club()
    club.peek()
    for spot in [club.point, club.reef] {
      tab = club.ann.open_tab("/breaks/{spot}")
      expect tab.is_visible("Sessions taken back")
      expect tab.texts(css(".taken-back li > *")) == ["Bo", "1 Mar 2027"]
    }

    expect not club.ann.open_tab("/breaks/{club.cove}").is_visible("Sessions taken back")
  })
}
