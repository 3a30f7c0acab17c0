import test_tabs
import time
import server/scenarios { wait }
import ./main { play }
import ./testing/accounts { captain, joined }

test "a captain moves the club's clock to Perth, and a member can't" with scenarios, test_tabs {
  play(() => {
    (ann, tab) = (joined("ann"), captain().open_tab("/club"))
    expect ann.send(Server.club.set_region(Edit.of(Region.sydney, Region.perth))) fails e
      and e.kind is :forbidden

    // A scene starts just after 09:00 UTC.
    expect ann.send(Server.club.clock()).time.hour == 20
    tab.type("The club is in", "perth")
    tab.click("Set time zone")
    expect ann.send(Server.club.clock()).time.hour == 17
  })
}

test "the club's clock doesn't tell the moment that it was read" with scenarios {
  play(() => {
    ann = joined("ann")
    first = ann.send(Server.club.clock())
    wait(1s)
    expect ann.send(Server.club.clock()) == first
    wait(29m)
    expect ann.send(Server.club.clock()).time == time.TimeOfDay.parse("20:15")
  })
}
