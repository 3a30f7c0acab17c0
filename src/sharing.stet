// The club's bargain: you see the others' sessions at a break while you've one of your own there
// from the past year.
import time { Date }
import ../share/scores { Score }
import ./state { SessionDetails }

pub data Session { id: Text, author_id: Text, details: SessionDetails, logged_at: Moment }

pub fn score_of(sessions: [Session]) -> Score { Score.of(sessions.map(it => it.details.rating)) }

// How a member stands at one break.
pub type Standing = open(through: Date) | lapsed(last_surfed: Date) | locked

// A day leaves the past year on its first anniversary.
pub fn is_in_past_year(date: Date, today: Date) -> Bool {
  // Nobody loses a break early, or keeps it for longer than a leap year.
  claim if 0 <= time.days_between(date, today) < 365 { result }
  claim if result { 0 <= time.days_between(date, today) < 366 }

  // In a leap year, the anniversary comes a day later.
  claim if time.days_between(date, today) == 365 {
    result == (today.month != date.month or today.day != date.day)
  }

  date <= today and (today.year - 1, today.month, today.day) < (date.year, date.month, date.day)
}

// Returns the last day on which `date` is still in the past year.
fn last_open_day(date: Date) -> Date {
  claim every day: Date { is_in_past_year(date, day) == (date <= day <= result) }

  // 29 February has no anniversary in the next year.
  anniversary = Date.of(date.year + 1, date.month, date.day) else Date.of(date.year + 1, 3, 1)
  anniversary?.plus_days(-1) else panic("no session is from the year 9999")
}

// Whether this session lets `member_id` see the others at `spot_id`.
pub fn Session.opens(self, spot_id: Str, member_id: Str, today: Date) -> Bool {
  @author_id == member_id and @details.spot_id == spot_id and is_in_past_year(@details.date, today)
}

// Returns the sessions at `spot_id` that `member_id` may see.
pub fn visible(sessions: [Session], spot_id: Str, member_id: Str, today: Date) -> List<Session> {
  spec has_recent = any own in sessions {
    own.author_id == member_id
      and own.details.spot_id == spot_id
      and is_in_past_year(own.details.date, today)
  }

  claim every session in result {
    sessions.has(session)
      and session.details.spot_id == spot_id
      and (has_recent or session.author_id == member_id)
  }

  // Nothing is kept from a member who has earned it, and nobody loses sight of their own.
  claim every session in sessions {
    if session.details.spot_id == spot_id and (has_recent or session.author_id == member_id) {
      result.has(session)
    }
  }

  is_open = sessions.any(session => session.opens(spot_id, member_id, today))
  sessions.filter(session => {
    session.details.spot_id == spot_id and (is_open or session.author_id == member_id)
  })
}

// `sessions` are those at one break.
pub fn standing(sessions: [Session], member_id: Str, today: Date) -> Standing {
  claim (result is :locked) == every session in sessions { session.author_id != member_id }
  claim (result is :open(_)) == any own in sessions {
    own.author_id == member_id and is_in_past_year(own.details.date, today)
  }

  // The day that a member is told of is the last one that their sessions so far will keep open.
  claim if result is :open(through) {
    every day: Date {
      if day >= today {
        (day <= through) == any own in sessions {
          own.author_id == member_id
            and own.details.date <= today
            and is_in_past_year(own.details.date, day)
        }
      }
    }
  }

  // They last surfed on a day of their own, and never on someone else's.
  claim if result is :lapsed(last_surfed) {
    any own in sessions {
      own.author_id == member_id and own.details.date == last_surfed
    }
  }

  claim if result is :lapsed(last_surfed) {
    every own in sessions {
      if own.author_id == member_id { own.details.date <= last_surfed }
    }
  }

  dates = sessions.filter(it => it.author_id == member_id).map(it => Date { ..it.details.date })
  if dates.filter(date => is_in_past_year(date, today)).max() is some(latest) {
    return :open(last_open_day(latest))
  }

  :lapsed(dates.max() else return :locked)
}
