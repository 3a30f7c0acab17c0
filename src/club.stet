// The club's own settings.
import calls { Edit }
import time { TimeOfDay }
import server/backend { Now, Staff, User }
import ../share/regions { Region }
import ./club_time { ClubTime }
import ./state { State }

// Gives the last quarter of an hour. Open screens are sent each change, and this runs again after
// every save, so a finer clock would tell a member when someone logs a hidden session.
export query clock(_: User, db: State, now: Now) -> ClubTime {
  exact = club_time.at(db.region, now)
  minute = exact.time.minute / 15 * 15
  ClubTime { ..exact, time: TimeOfDay { hour: exact.time.hour, minute, second: 0, ms: 0 } }
}

export query region(_: Staff, db: State) -> Region { db.region }

export mutation set_region(_: Staff, edit db: State, change: Edit<Region>) -> Region {
  db.region = change.over(db.region)
  db.region
}
