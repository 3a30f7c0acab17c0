// Proves that the sessions which a member may not see make no difference to what they're given, not
// even to a count, an order or a refusal. Nothing calls this code. The other queries are compared
// in access.tests.
import extra/data_table { Query }
import server/backend { Now, User }
import ./access
import ./logbook
import ./reports
import ./state { State }

// Between the two, any number of hidden sessions may have been logged, changed, moved or deleted,
// and anyone may have taken one back at a break that isn't open to the member.
spec fn differ_only_in_secret(one: State, other: State, user: User, now: Moment) -> Bool {
  one.region == other.region
    and identical(one.names, other.names)
    and identical(one.spots, other.spots)
    and every id: Text {
      access.saved_session(one, id) == access.saved_session(other, id)
        or (is_hidden_or_missing(one, user, id, now) and is_hidden_or_missing(other, user, id, now))
    }
    and every spot_id: Text, member_id: Text {
      one.taken_back_on(spot_id, member_id) == other.taken_back_on(spot_id, member_id)
        or not access.has_surfed_lately(one, user.id, spot_id, now)
    }
}

spec fn is_hidden_or_missing(db: State, user: User, id: Str, now: Moment) -> Bool {
  session = access.saved_session(db, id) else return true
  session.author_id != user.id
    and not access.has_surfed_lately(db, user.id, session.details.spot_id, now)
}

// Every query that shows other members' sessions starts from this list.
pub fn same_sessions(one: State, other: State, user: User, now: Moment, spot_id: Str) -> Bool {
  proved require differ_only_in_secret(one, other, user, now)
  claim result

  here = access.sessions_at(one, user, spot_id, now)
  there = access.sessions_at(other, user, spot_id, now)
  prove every session in here { there.has(session) }
  prove every session in there { here.has(session) }
  proof same_members_sorted(here, there, (session, next) => session.id < next.id)
  here == there
}

pub fn same_take_backs(one: State, other: State, user: User, now: Moment, spot_id: Str) -> Bool {
  proved require differ_only_in_secret(one, other, user, now)
  claim result

  here = access.take_backs_at(one, user, spot_id, now)
  there = access.take_backs_at(other, user, spot_id, now)
  prove every taken in here { there.has(taken) }
  prove every taken in there { here.has(taken) }
  proof same_members_sorted(here, there, (taken, next) => taken.member_id < next.member_id)
  here == there
}

// These two queries are all that a break's own page shows of its sessions.
pub fn same_page(
  one: State,
  other: State,
  user: User,
  now: Now,
  id: Text,
  query: Query,
) -> ProofOnly<Bool> fails nothing {
  proved require differ_only_in_secret(one, other, user, now)
  claim result

  _ = same_sessions(one, other, user, now, id)
  _ = same_take_backs(one, other, user, now, id)
  report = outcome(() => reports.report(user, one, now, id))
  other_report = outcome(() => reports.report(user, other, now, id))
  rows = outcome(() => logbook.at_spot(user, one, now, id, query))
  other_rows = outcome(() => logbook.at_spot(user, other, now, id, query))
  proof_only(identical(report, other_report) and identical(rows, other_rows))
}

type Outcome<T, E> = replied(T) | refused(E)

fn outcome<T, E>(call: fn() -> T fails E) -> Outcome<T, E> {
  :replied(call() catch failure { return :refused(failure) })
}
