import calls { Edit, Seen }
import test_tabs
import server/access_test { Customer }
import server/scenarios { Reply, TestClient, anonymous, wait }
import server/two_worlds
import ../share/conditions { Conditions, Metres, Swell, Tide, Wind }
import ./account
import ./forecasts { Outlook }
import ./logbook
import ./main { play }
import ./people
import ./sessions
import ./spots
import ./state { SessionDetails }
import ./testing/accounts { captain, invited, joined, signed_in }
import ./testing/actions {
  add_spot, change_session, delete_session, log_session, plan_of, remove_sheet, retire, save_sheet,
}
import ./testing/clubs { Club, new_club }
import ./testing/samples { surf, usual_sheet }

// This fails if a member can see or change what's another's, or use what's only for captains. It
// finds each export by itself.
test "each route keeps users apart" with scenarios {
  set_time_limit(5m)
  access_test.run(play_with_spots, set_up_users, [
    :shared("/_calls/account/join"),
    :shared("/_calls/reset/*"),
    :shared("/_calls/spots/list"),
    :shared("/_calls/sheets/*"),
    // This test has each member log a session at the other's break, which rightly opens it. The
    // next test checks that it's closed until then.
    :shared_reply("/_calls/logbook/at_spot /_calls/logbook/latest"),
  ])
}

// The next tests play a scene twice, changing only a secret, and fail if any route then sends an
// outsider something different.
test "a member with no recent session at a break can't tell that anyone has surfed it"
    with scenarios {
  set_time_limit(5m)
  two_worlds.run(play, worlds => {
    (ann, bo, cap) = (joined("ann"), joined("bo"), captain())
    (point, reef) = (add_spot(cap, "The Point"), add_spot(cap, "The Reef"))

    // Bo's year at the Point ran out today. The captain has never surfed it.
    _ = log_session(bo, surf(point, date: "2026-03-01"))
    save_sheet(ann, usual_sheet())
    _ = worlds.secretly(
      owner: ann,
      outsiders: [copy bo, copy cap, anonymous()],
      () => ann.post_call(Server.sessions.log(surf(point, rating: 1, note: "Sharky"))),
    )

    for outsider in [bo, cap] {
      _ = forecasts_for(outsider, [0, 1.5, 20])
      _ = plan_of(outsider)
      surf_elsewhere(outsider, reef)
    }
  })
}

const first_day = "2027-03-01"

// The Point and the Bombie are hidden from Bo and the captain, and the Reef is open to them. Bo has
// lapsed at the Point, so he has a forecast there that Ann's sessions mustn't shape.
fn club_with_outsiders() -> Club {
  club = new_club()
  _ = log_session(club.bo, surf(club.point, date: "2026-03-01", swell: 3))
  for member in [copy club.ann, copy club.bo, copy club.cap] {
    _ = log_session(member, surf(club.reef, date: "2027-02-01"))
  }

  // The hidden sessions are today's, and one of tomorrow's windows has their conditions.
  save_sheet(club.ann, usual_sheet(), date: first_day)
  save_sheet(club.ann, usual_sheet())
  club
}

fn outsiders_of(club: Club) -> List<TestClient> { [copy club.bo, copy club.cap, anonymous()] }

fn pry(club: Club) {
  for outsider in [copy club.bo, copy club.cap] {
    _ = forecasts_for(outsider, [0, 1.5, 20])
    _ = (plan_of(outsider), plan_of(outsider, date: first_day))
    surf_elsewhere(outsider, club.reef)
  }
}

fn post_change(member: TestClient, id: Str, details: SessionDetails) -> Reply {
  saved = member.send(Server.sessions.own(id))
  member.post_call(Server.sessions.update(id, Edit.of(saved.details, details)))
}

fn post_delete(member: TestClient, id: Str) -> Reply {
  member.post_call(Server.sessions.delete(Seen.of(member.send(Server.sessions.own(id)))))
}

type HiddenChange = rewritten | moved | deleted

test "nobody can tell that a session which is hidden from them was changed, moved or deleted"
    with scenarios {
  set_time_limit(5m)
  change = each(HiddenChange.all)
  two_worlds.run(play, worlds => {
    club = club_with_outsiders()
    (ann, point) = (club.ann, club.point)
    id = log_session(ann, surf(point))
    another_day = surf(point, date: "2020-01-01", swell: 20, wind: :calm, rating: 1, note: "Sharky")
    reply = worlds.secretly(owner: ann, outsiders: outsiders_of(club), () => match change {
      :rewritten => post_change(ann, id, another_day)
      :moved => post_change(ann, id, surf(club.bombie))
      :deleted => post_delete(ann, id)
    })

    expect reply.status() == 200
    pry(club)
  })
}

test "a session that leaves an open break could as well have been deleted as moved to a locked one"
    with scenarios {
  set_time_limit(5m)
  two_worlds.run(play, worlds => {
    club = club_with_outsiders()
    id = log_session(club.ann, surf(club.reef, rating: 1, note: "Sharky"))
    _ = worlds.secretly_either(
      owner: club.ann,
      outsiders: outsiders_of(club),
      () => post_change(club.ann, id, surf(club.point, rating: 1, note: "Sharky")),
      () => post_delete(club.ann, id),
    )

    expect not club.bo.send(Server.logbook.latest()).any(it => it.id == id)
    pry(club)
  })
}

test "a session that's moved to an open break shows nothing of what it was at a locked one"
    with scenarios {
  set_time_limit(5m)
  two_worlds.run(play, worlds => {
    club = club_with_outsiders()
    id = log_session(club.ann, surf(club.point))
    _ = worlds.secretly(
      owner: club.ann,
      outsiders: outsiders_of(club),
      () => post_change(club.ann, id, surf(club.bombie, swell: 20, rating: 1, note: "Sharky")),
    )

    change_session(club.ann, id, surf(club.reef))
    expect club.bo.send(Server.logbook.latest()).any(it => it.id == id)
    pry(club)
  })
}

test "nobody can tell that a session was taken back at a break that isn't open to them"
    with scenarios {
  set_time_limit(5m)
  two_worlds.run(play, worlds => {
    (club, cy) = (club_with_outsiders(), joined("cy"))
    _ = log_session(club.ann, surf(club.point))
    outsiders = outsiders_of(club) + [signed_in("admin")]
    _ = worlds.secretly(owner: club.ann, outsiders: outsiders, () => {
      id = log_session(cy, surf(club.point))
      change_session(cy, id, surf(club.bombie))
      post_delete(cy, id)
    })

    pry(club)
  })
}

test "a hidden session isn't counted in today's plan, and doesn't start or end its warning"
    with scenarios {
  set_time_limit(5m)
  is_retired = each(false, true)
  two_worlds.run(play, worlds => {
    club = club_with_outsiders()
    _ = log_session(club.ann, surf(club.reef, at: "05:00", wind: :south))

    // two_worlds has each outsider send this call too, which would rightly open the Point to them.
    // So it has the start of their session in `pry`, and theirs is refused.
    _ = worlds.secretly(
      owner: club.ann,
      outsiders: outsiders_of(club),
      () => club.ann.post_call(Server.sessions.log(surf(club.point))),
    )

    if is_retired { retire(club.cap, club.point) }
    expect plan_of(club.bo, date: first_day).so_far is some(so_far)
      and so_far.count == 1
      and so_far.disputed is not none
    pry(club)
  })
}

test "hidden sessions make no difference to the forecast for any conditions at all" with scenarios {
  set_time_limit(5m)
  every_swell = List.filled_by(201, tenths => Swell.of(Metres.units(tenths)) else never)
  play(() => {
    club = club_with_outsiders()
    before = forecasts_for(club.bo, every_swell)
    for i, conditions in conditions_with([1.5]) {
      for hour, spot in [copy club.point, copy club.bombie] {
        details = surf(spot, at: "0{hour}:{i.zero_pad(2)}", rating: 1)
        _ = log_session(club.ann, SessionDetails { ..details, conditions })
      }
    }

    after = forecasts_for(club.bo, every_swell)
    for i, outlook in after { expect outlook == before[i] }
  })
}

// A screen's queries run again after each save, so one whose answer went by the time would tell
// when that was.
test "no open screen is sent anything as hidden sessions are logged, changed and deleted"
    with scenarios, test_tabs {
  play(() => {
    club = club_with_outsiders()
    own = club.bo.send(Server.logbook.latest()).first_where(it => it.is_mine) else never
    tab = club.bo.open_tab(
      each(
        "/",
        "/?swell=1.5&wind=west&tide=mid",
        "/breaks",
        "/breaks/{club.point}",
        "/breaks/{club.bombie}",
        "/log",
        "/logbook",
        "/logbook/{own.id}",
        "/account",
        "/plan",
        "/plan?day={first_day}",
        "/sheets/2027-03-02",
      )
    )

    wait(5s)
    before = tab.received_text()
    id = log_session(club.ann, surf(club.point))
    wait(3s)
    change_session(club.ann, id, surf(club.bombie))
    wait(3s)
    delete_session(club.ann, id)
    wait(3s)
    expect tab.received_text() == before

    _ = club.bo.send(Server.account.rename(Edit.of("Bo", "Bodhi")))
    wait(3s)
    expect tab.received_text() != before
  })
}

fn conditions_with(swells: [Swell]) -> List<Conditions> {
  swells.flat_map(swell => Wind.all.flat_map(wind => Tide.all.map(tide => Conditions {
    swell,
    wind,
    tide,
  })))
}

// Asks with every wind and tide, since two_worlds only combines a few of them by itself.
fn forecasts_for(member: TestClient, swells: [Swell]) -> List<Outlook?> {
  conditions_with(swells).map(conditions => member.send(Server.forecasts.outlook(conditions)))
}

fn surf_elsewhere(member: TestClient, spot: Str) {
  id = log_session(member, surf(spot))
  change_session(member, id, surf(spot, rating: 5))
  delete_session(member, log_session(member, surf(spot, at: "09:00")))
}

test "only a captain can tell what a member's email address is" with scenarios {
  set_time_limit(5m)
  two_worlds.run(play, worlds => {
    (admin, (bo, _)) = (signed_in("admin"), invited("bo"))
    _ = worlds.secretly_either(
      owner: admin,
      outsiders: [bo, anonymous()],
      () => admin.post_call(Server.people.invite("Ann", "ann@example.com", :member)),
      () => admin.post_call(Server.people.invite("Ann", "amy@example.com", :member)),
    )

    surf_elsewhere(bo, add_spot(admin, "The Reef"))
    save_sheet(bo, usual_sheet())
  })
}

// This names what a captain may use, so that a route that's added later has to refuse them too.
const only_for_admins = """
  /_calls/people/* except /_calls/people/list /_calls/people/invite /_calls/people/withdraw
  /_calls/people/set_disabled
  """

fn play_with_spots(scene: fn()) {
  play(() => {
    for name in ["North Wall", "South Wall"] { _ = add_spot(signed_in("admin"), name) }
    save_sheet(signed_in("admin"), usual_sheet())
    scene()
  })
}

// This is called for each of two members, on one server.
fn set_up_users(name: Str) -> Customer {
  (user, signed_out, admin) = (joined(name), joined("old-{name}"), signed_in("admin"))
  expect signed_out.post("/_calls/sign_out", "").status() == 204
  ((clerk, _), (leaver, leaver_id)) =
    (invited("clerk-{name}", :captain), invited("left-{name}", :captain))

  // Each of the two surfs a break of their own, so neither may see the other's sessions.
  spot = clerk.send(Server.spots.list())[if name == access_test.names[0] { 0 } else { 1 }].id
  for surfer in [copy user, copy leaver] {
    id = log_session(surfer, surf(spot))
    change_session(surfer, id, surf(spot, note: "{name}'s note"))
    delete_session(surfer, log_session(surfer, surf(spot, at: "09:00")))
  }

  save_sheet(user, usual_sheet(), date: "2027-03-03")
  remove_sheet(user, date: "2027-03-03")
  _ = plan_of(user)

  Customer {
    people: [user],
    staff: [copy admin, copy clerk],  // They may see every user's data.
    staff_only: [
      "/_calls/people/*",
      "/_calls/club/* except /_calls/club/clock",
      "/_calls/spots/* except /_calls/spots/list",
    ],
    refused: [(signed_out, "/_calls/account/my_name"), (clerk, only_for_admins)],
    leavers: [(leaver, admin.new_call(Server.people.set_disabled(leaver_id, true)))],
  }
}
