// The club that scenes start from, at three points in its life.
import server/scenarios { TestClient, wait }
import ./accounts { captain, joined }
import ./actions { add_spot, log_session, save_sheet }
import ./samples { surf, usual_sheet }

// Two members, a captain, and the ids of four breaks.
pub data Club {
  ann: TestClient,
  bo: TestClient,
  cap: TestClient,
  point: Text,
  reef: Text,
  cove: Text,
  bombie: Text,
}

// It's just after 8 pm on 1 March 2027. There are no sessions and no sheets.
pub fn new_club() -> Club {
  (ann, bo, cap) = (joined("Ann"), joined("Bo"), captain())
  (point, reef) = (add_spot(cap, "The Point"), add_spot(cap, "Reef"))
  (cove, bombie) = (add_spot(cap, "Cove"), add_spot(cap, "Bombie"))
  Club { ann, bo, cap, point, reef, cove, bombie }
}

// Ann has saved the usual sheet for 2 March. The Point and the Cove are open to her alone, the
// Bombie to Bo alone, and the Reef to both. The captain has no sessions.
pub fn club_with_sheet() -> Club {
  club = new_club()
  Club { ann, bo, point, reef, cove, bombie, .. } = club
  for details in [
    surf(point, date: "2027-02-01", swell: 1.4, tide: :low, rating: 5),
    surf(point, date: "2027-02-02", swell: 1.5, tide: :low, rating: 4),
    surf(point, date: "2027-02-03", swell: 1.7, tide: :low, rating: 5),
    surf(reef, date: "2027-02-04", swell: 1.3, rating: 3),
    surf(cove, date: "2027-02-07", swell: 1.8, wind: :north_east, tide: :high, rating: 5),
  ] {
    _ = log_session(ann, details)
  }

  _ = log_session(bo, surf(reef, date: "2027-02-05", swell: 1.5, rating: 4))
  _ = log_session(bo, surf(reef, date: "2027-02-06", swell: 1.6, rating: 4))
  for date in ["2027-02-08", "2027-02-09", "2027-02-10"] {
    details = surf(bombie, date: date, swell: 1.8, wind: :north_east, tide: :low, rating: 5)
    _ = log_session(bo, details)
  }

  save_sheet(ann, usual_sheet())
  club
}

// It's that same club, at noon on the day of its sheet.
pub fn club_at_noon() -> Club {
  club = club_with_sheet()
  wait(16h)
  club
}
