import server/scenarios { TestClient }
import ./account { joined }
import ./main { play }
import ./sessions { log_session, surf }
import ./spots { add_spot, captain, retire }

with scenarios

// Ann has surfed the Point and Main Beach lately, the Bombie too long ago, and the Cove only in
// another wind. She has never surfed the Reef, and the Wreck is retired. Returns Ann and Bo.
fn club_with_history() -> (TestClient, TestClient) {
  (ann, bo, cap) = (joined("ann"), joined("bo"), captain())
  (point, beach) = (add_spot(cap, "The Point"), add_spot(cap, "Main Beach"))
  (bombie, cove) = (add_spot(cap, "Bombie"), add_spot(cap, "The Cove"))
  (reef, wreck) = (add_spot(cap, "The Reef"), add_spot(cap, "The Wreck"))
  for details in [
    surf(point, date: "2027-01-01", swell: 1.7, rating: 4, note: "Long walls"),
    surf(beach, date: "2027-01-02", wind: :east, rating: 5),
    surf(bombie, date: "2026-03-01", swell: 2.5, rating: 3),
    surf(cove, date: "2027-01-04", wind: :north, rating: 5),
    surf(wreck, date: "2027-01-05", rating: 5),
  ] {
    _ = log_session(ann, details)
  }

  for details in [
    surf(point, date: "2025-02-01", swell: 1.5, rating: 5),
    surf(point, date: "2027-02-02", swell: 1.3, rating: 5),
    surf(point, date: "2026-12-03", swell: 1.3, rating: 1),
    surf(point, date: "2027-02-04", tide: :low, rating: 1),
    surf(beach, date: "2027-02-05", swell: 1.6, rating: 2),
    surf(beach, date: "2027-02-06", swell: 0.6, rating: 3),
    surf(bombie, date: "2027-02-07", rating: 5),
    surf(reef, date: "2027-02-08", rating: 5),
  ] {
    _ = log_session(bo, details)
  }

  retire(cap, wreck)
  (ann, bo)
}

fn outlook_for(member: TestClient) -> Outlook {
  today = Conditions { swell: 1.5, wind: :west, tide: :mid }
  member.send(Server.forecasts.outlook(today)) else panic("the conditions were given")
}

fn ranking(outlook: Outlook) -> List<Text> {
  outlook.ranked.map(it => "{it.place.name} {it.score.stars}/{it.score.count}")
}

test "each member's ranking uses just the sessions that they may see" {
  play(() => {
    (ann, bo) = club_with_history()
    anns = outlook_for(ann)
    expect ranking(anns) == ["The Point 14/3", "Bombie 3/1", "Main Beach 5/2"]
    expect anns.unmatched.map(it => it.name) == ["The Cove"]
    expect anns.locked.map(it => it.name) == ["The Reef"]
    expect ranking(outlook_for(bo))
      == ["The Reef 5/1", "The Point 14/3", "Bombie 8/2", "Main Beach 5/2"]

    newcomers = outlook_for(joined("cy"))
    expect newcomers.ranked.is_empty() and newcomers.locked.size == 5
  })
}
