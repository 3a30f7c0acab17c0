// What a member can tell about each break, from the sessions that they may see.
import server/backend { Now, User }
import ../share/scores { Score }
import ./access
import ./club_time
import ./sharing { Standing }
import ./spots { ListedSpot }
import ./state { State }

pub data Summary { spot: ListedSpot, standing: Standing, score: Score }

export query summaries(user: User, db: State, now: Now) -> List<Summary> {
  today = club_time.at(db.region, now).date
  spots.by_name(db).map(spot => {
    sessions = access.sessions_at(db, user, spot.id, now)
    Summary {
      spot,
      standing: sharing.standing(sessions, user.id, today),
      score: sharing.score_of(sessions),
    }
  })
}
