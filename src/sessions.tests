import tasks
import time
import server/scenarios { TestClient, anonymous, kill, start, wait }
import ../share/conditions { Conditions, Rating, Swell, Tide, Wind }
import ./account { joined }
import ./main { play }
import ./spots { add_spot, captain, retire }

// A scene starts just after 8 pm on 1 March 2027, by the club's clock.
pub fn surf(
  spot_id: Str,
  date: Str = "2027-03-01",
  at: Str = "06:00",
  swell: Swell = 1.5,
  wind: Wind = :west,
  tide: Tide = :mid,
  rating: Rating = 4,
  note: Str = "",
) -> SessionDetails {
  SessionDetails {
    spot_id,
    date: time.Date.parse(date) else panic("that isn't a date"),
    time: time.TimeOfDay.parse(at) else panic("that isn't a time"),
    conditions: Conditions { swell, wind, tide },
    rating,
    note,
  }
}

// Returns the new session's id.
pub fn log_session(member: TestClient, details: SessionDetails) -> Text {
  member.send(Server.sessions.log(details))
}

pub fn change_session(member: TestClient, id: Str, details: SessionDetails) {
  saved = member.send(Server.sessions.own(id))
  _ = member.send(Server.sessions.update(id, Edit.of(saved.details, details)))
}

pub fn delete_session(member: TestClient, id: Str) {
  member.send(Server.sessions.delete(Seen.of(member.send(Server.sessions.own(id)))))
}

with scenarios

test "a member logs a session, corrects it and deletes it" {
  play(() => {
    (ann, point) = (joined("ann"), add_spot(captain(), "The Point"))
    id = log_session(ann, surf(point, rating: 2))
    change_session(ann, id, surf(point, rating: 5))
    kill()
    start([])
    expect ann.send(Server.sessions.own(id)).details == surf(point, rating: 5)
    delete_session(ann, id)
    expect ann.send(Server.sessions.own(id)) fails e and e.kind is :not_found
  })
}

test "nobody else can open, change or delete a session, not even a captain" {
  play(() => {
    (ann, cap) = (joined("ann"), captain())
    details = surf(add_spot(cap, "The Point"))
    id = log_session(ann, details)
    _ = log_session(cap, details)
    expect cap.send(Server.sessions.own(id)) fails e and e.kind is :not_found
    expect cap.send(Server.sessions.update(id, Edit.of(details, details))) fails e
      and e.kind is :not_found
    expect cap.send(Server.sessions.delete(Seen.of(OwnSession { id, details }))) fails e
      and e.kind is :not_found
    expect log_session(anonymous(), details) fails e and e.kind is :signed_out
  })
}

test "a session can't start in the future, by the club's clock" {
  play(() => {
    (ann, point) = (joined("ann"), add_spot(captain(), "The Point"))
    id = log_session(ann, surf(point, at: "20:00"))
    expect log_session(ann, surf(point, at: "20:30")) fails e and e.message.contains("later than")
    expect log_session(ann, surf(point, date: "2027-03-02")) fails e
      and e.message.contains("hasn't come yet")
    expect change_session(ann, id, surf(point, date: "9999-12-31")) fails e
      and e.message.contains("hasn't come yet")

    // It's now 7 am on the 2nd at the club, and still the 1st in UTC.
    wait(11h)
    _ = log_session(ann, surf(point, date: "2027-03-02"))
  })
}

test "a retired break takes no new sessions, but its old ones can be corrected" {
  play(() => {
    (ann, cap) = (joined("ann"), captain())
    (point, reef) = (add_spot(cap, "The Point"), add_spot(cap, "The Reef"))
    (at_point, at_reef) = (log_session(ann, surf(point)), log_session(ann, surf(reef, at: "09:00")))
    retire(cap, reef)
    expect log_session(ann, surf(reef, at: "12:00")) fails e and e.message.contains("retired")
    expect change_session(ann, at_point, surf(reef)) fails e and e.message.contains("retired")
    expect log_session(ann, surf("nowhere", at: "12:00")) fails e and e.kind is :not_found
    change_session(ann, at_reef, surf(reef, at: "09:00", rating: 1))
  })
}

test "a surf that's logged from three devices at once is saved once" {
  play(() => {
    simulate(only: [], () => {
      (ann, point) = (joined("ann"), add_spot(captain(), "The Point"))
      replies = tasks.map_index(3, _ => ann.post_call(Server.sessions.log(surf(point))))
      expect replies.count(reply => reply.status() == 200) == 1
      expect replies.count(reply => reply.contains("already logged")) == 2
    })
  })
}

test "a session isn't changed or deleted from a screen that's out of date" {
  play(() => {
    (ann, point) = (joined("ann"), add_spot(captain(), "The Point"))
    seen = ann.send(Server.sessions.own(log_session(ann, surf(point))))
    change_session(ann, seen.id, surf(point, note: "Saw a dolphin"))
    late_edit = Edit.of(seen.details, surf(point, rating: 1))
    expect ann.send(Server.sessions.update(seen.id, late_edit)) fails e
      and e.code == "changed_elsewhere"
    expect ann.send(Server.sessions.delete(Seen.of(seen))) fails e and e.code == "changed_elsewhere"
  })
}
