// The club's own settings.
import calls { Edit }
import server/backend { Now, Staff, User }
import ../share/regions { Region }
import ./club_time { ClubTime }
import ./state { State }

export query clock(_: User, db: State, now: Now) -> ClubTime { club_time.at(db.region, now) }

export query region(_: Staff, db: State) -> Region { db.region }

export mutation set_region(_: Staff, edit db: State, change: Edit<Region>) -> Region {
  db.region = change.over(db.region)
  db.region
}
