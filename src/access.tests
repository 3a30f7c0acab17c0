import server/access_test { Customer }
import server/scenarios { TestClient, anonymous }
import server/two_worlds
import ./account { joined, signed_in }
import ./main { play }
import ./people { invited }
import ./sessions { change_session, delete_session, log_session, surf }
import ./spots { add_spot, captain }
import ./forecasts

// This fails if a member can see or change what's another's, or use what's only for captains. It
// finds each export by itself.
test "each route keeps users apart" with scenarios {
  set_time_limit(5m)
  access_test.run(play_with_spots, set_up_users, [
    :shared("/_calls/account/join"),
    :shared("/_calls/reset/*"),
    :shared("/_calls/spots/list"),
    // This test has each member log a session at the other's break, which rightly opens it. The
    // next test checks that it's closed until then.
    :shared_reply("/_calls/logbook/at_spot /_calls/logbook/latest"),
  ])
}

// The next tests play a scene twice, changing only a secret, and fail if any route then sends an
// outsider something different.
test "a member with no recent session at a break can't tell that anyone has surfed it"
    with scenarios {
  set_time_limit(5m)
  two_worlds.run(play, worlds => {
    (ann, bo, cap) = (joined("ann"), joined("bo"), captain())
    (point, reef) = (add_spot(cap, "The Point"), add_spot(cap, "The Reef"))

    // Bo's year at the Point ran out today. The captain has never surfed it.
    _ = log_session(bo, surf(point, date: "2026-03-01"))
    _ = worlds.secretly(
      owner: ann,
      outsiders: [copy bo, copy cap, anonymous()],
      () => ann.post_call(Server.sessions.log(surf(point, rating: 1, note: "Sharky"))),
    )

    for outsider in [bo, cap] {
      _ = outsider.send(Server.forecasts.outlook(surf(point).conditions))
      surf_elsewhere(outsider, reef)
    }
  })
}

fn surf_elsewhere(member: TestClient, spot: Str) {
  id = log_session(member, surf(spot))
  change_session(member, id, surf(spot, rating: 5))
  delete_session(member, log_session(member, surf(spot, at: "09:00")))
}

test "only a captain can tell what a member's email address is" with scenarios {
  set_time_limit(5m)
  two_worlds.run(play, worlds => {
    (admin, (bo, _)) = (signed_in("admin"), invited("bo"))
    _ = worlds.secretly_either(
      owner: admin,
      outsiders: [bo, anonymous()],
      () => admin.post_call(Server.people.invite("Ann", "ann@example.com", :member)),
      () => admin.post_call(Server.people.invite("Ann", "amy@example.com", :member)),
    )

    surf_elsewhere(bo, add_spot(admin, "The Reef"))
  })
}

// List what a lower role may use after `except`, so that a route that's added later is refused too.
const only_for_admins = """
  /_calls/people/* except /_calls/people/list /_calls/people/invite /_calls/people/withdraw
  /_calls/people/set_disabled
  """

fn play_with_spots(scene: fn()) {
  play(() => {
    for name in ["North Wall", "South Wall"] { _ = add_spot(signed_in("admin"), name) }
    scene()
  })
}

// This is called for each of two members, on one server.
fn set_up_users(name: Str) -> Customer {
  (user, signed_out, admin) = (joined(name), joined("old-{name}"), signed_in("admin"))
  expect signed_out.post("/_calls/sign_out", "").status() == 204
  ((clerk, _), (leaver, leaver_id)) =
    (invited("clerk-{name}", :captain), invited("left-{name}", :captain))

  // Each of the two surfs a break of their own, so neither may see the other's sessions.
  spot = clerk.send(Server.spots.list())[if name == access_test.names[0] { 0 } else { 1 }].id
  for surfer in [copy user, copy leaver] {
    id = log_session(surfer, surf(spot))
    change_session(surfer, id, surf(spot, note: "{name}'s note"))
    delete_session(surfer, log_session(surfer, surf(spot, at: "09:00")))
  }

  Customer {
    people: [user],
    staff: [copy admin, copy clerk],  // They may see every user's data.
    staff_only: [
      "/_calls/people/*",
      "/_calls/club/* except /_calls/club/clock",
      "/_calls/spots/* except /_calls/spots/list",
    ],
    refused: [(signed_out, "/_calls/account/my_name"), (clerk, only_for_admins)],
    leavers: [(leaver, admin.new_call(Server.people.set_disabled(leaver_id, true)))],
  }
}
