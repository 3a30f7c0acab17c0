// What a member can tell about each break, from the sessions that they may see.
import fields
import time { Date }
import server/backend { Now, User }
import ../share/conditions { Conditions, Metres, Tide, Wind }
import ../share/scores { Score }
import ./access
import ./account
import ./club_time
import ./names { name_key }
import ./sharing { Session, Standing }
import ./spots { ListedSpot }
import ./state { State, TakeBack }

pub data Summary { spot: ListedSpot, standing: Standing, score: Score }

// `tides` has a score for each tide, from low to high.
pub data WindRow { wind: Wind, tides: List<Score> }

pub WindRow is fields.Fields

// `through` is none for the biggest band.
pub data SwellBand { from: Metres, through: Metres?, score: Score }

// A member who has closed the break by taking a session back, and the club's date when they did.
pub data ShownTakeBack { name: Text, date: Date }

pub data Report {
  summary: Summary,
  winds: List<WindRow>,
  swells: List<SwellBand>,
  taken_back: List<ShownTakeBack>,
}

const band_starts: List<Metres> = [0, 1, 1.5, 2, 2.5, 3]

// A member is told how they really stand at the break, and gets no rating from a locked one.
spec fn Summary.is_right_for(self, user: User, db: State, now: Moment) -> Bool {
  (@standing is :locked) == not access.has_surfed(db, user.id, @spot.id)
    and (@standing is :open(_)) == access.has_surfed_lately(db, user.id, @spot.id, now)
    and if @standing is :locked { @score == Score { stars: 0, count: 0 } }
}

export query summaries(user: User, db: State, now: Now) -> List<Summary> {
  claim succeeds and every summary in result { summary.is_right_for(user, db, now) }

  today = club_time.at(db.region, now).date
  spots.by_name(db).map(spot => {
    summary = summarize(spot, access.sessions_at(db, user, spot.id, now), user, today)
    prove summary.is_right_for(user, db, now)
    summary
  })
}

export query report(user: User, db: State, now: Now, id: Text) -> Report {
  claim succeeds == db.spots.has(id)
  claim if succeeds {
    result.summary.spot.id == id and result.summary.is_right_for(user, db, now)
  }

  // It shows each take-back that the member may see, and no other.
  claim if succeeds {
    every one: ShownTakeBack {
      result.taken_back.has(one) == any member_id: Text {
        access.may_see_take_back(db, user.id, id, TakeBack { member_id, date: one.date }, now)
          and one.name == (db.names.row(member_id) else "")
      }
    }
  }

  spot = spots.listed(id, access.spot(db, id))
  sessions = access.sessions_at(db, user, id, now)
  Report {
    summary: summarize(spot, sessions, user, club_time.at(db.region, now).date),
    winds: by_wind_and_tide(sessions),
    swells: by_swell(sessions),
    taken_back: newest_first(db, access.take_backs_at(db, user, id, now)),
  }
}

fn newest_first(db: State, take_backs: [TakeBack]) -> List<ShownTakeBack> {
  shown =
    take_backs.map(it => ShownTakeBack { name: account.name_of(db, it.member_id), date: it.date })
  shown.sorted_by(one => (-one.date.day_number(), name_key(one.name)))
}

fn summarize(spot: ListedSpot, sessions: [Session], user: User, today: Date) -> Summary {
  Summary {
    spot,
    standing: sharing.standing(sessions, user.id, today),
    score: sharing.score_of(sessions),
  }
}

// Leaves out the winds that nobody has surfed it in.
fn by_wind_and_tide(sessions: [Session]) -> List<WindRow> {
  rows = Wind.all.map(wind => WindRow {
    wind,
    tides: Tide.all.map(tide => score_when(sessions, it => it.wind == wind and it.tide == tide)),
  })

  rows.filter(row => row.tides.any(score => score.count > 0))
}

fn by_swell(sessions: [Session]) -> List<SwellBand> {
  List.filled_by(band_starts.size, i => {
    (from, through) = (band_starts[i], band_starts.get(i + 1).map(next => next - 0.1))
    score = score_when(sessions, it => from <= it.swell and it.swell <= (through else it.swell))
    SwellBand { from, through, score }
  })
}

fn score_when(sessions: [Session], applies: fn(Conditions) -> Bool) -> Score {
  sharing.score_of(sessions.filter(session => applies(session.details.conditions)))
}
