import test_tabs { BrowserTab, css, open_tab }
import server/scenarios { anonymous, checkpoint, wait }
import ./main { play }
import ./people
import ./reset
import ./testing/accounts { id_of, invited, mailed_code, signed_in }
import ./testing/clubs { Club, club_at_noon }
import ./testing/screens { column, sign_in_by_form }

test "an admin invites someone as a captain, demotes them, and disables them"
    with scenarios, test_tabs {
  play(() => {
    (office, since) = (signed_in("admin").open_tab("/club"), checkpoint())
    office.click("Members")
    office.type("Their name", "ann")
    office.type("Their email", "ann@example.com")
    office.type("Their role", "captain")
    office.click("Invite")
    anonymous().send(Server.reset.set_password(mailed_code("ann", since), "a-password"))

    ann = signed_in("ann")
    expect ann.send(Server.people.list()).size == 2
    office.click("Change ann@example.com")
    office.click("Make member")
    expect ann.send(Server.people.list()) fails e and e.kind is :forbidden
    office.click("Change ann@example.com")
    office.click("Disable")
    expect ann.send(Server.people.list()) fails e and e.kind is :signed_out
  })
}

test "a captain can't give a role, or change their equals or an admin" with scenarios {
  play(() => {
    ((ann, _), _) = (invited("ann", :captain), invited("bo", :captain))
    inviting = Server.people.invite("cy", "cy@example.com", :captain)
    expect ann.send(inviting) fails e and e.kind is :forbidden
    for person in ann.send(Server.people.list()) {
      expect ann.send(Server.people.set_disabled(person.id, true)) fails e and e.kind is :forbidden
    }
  })
}

test "an admin can disable another, even the first, but not themselves" with scenarios {
  play(() => {
    ((ann, ann_id), first) = (invited("ann", :admin), signed_in("admin"))
    ann.send(Server.people.set_disabled(id_of(ann, "admin"), true))
    expect first.send(Server.people.list()) fails e and e.kind is :signed_out
    expect ann.send(Server.people.set_disabled(ann_id, true)) fails e and e.kind is :forbidden
  })
}

fn choose_for(office: BrowserTab, mailbox: Str, choice: Str) {
  office.click("Change {mailbox}@example.com")
  office.click(choice)
}

test "a disabled member's sessions still count, and are theirs once they're enabled"
    with scenarios, test_tabs {
  play(() => {
    Club { ann, .. } = club_at_noon()
    office = signed_in("admin").open_tab("/people")
    choose_for(office, "bo", "Disable")
    anns = ann.open_tab("/?swell=1.5&wind=west&tide=mid")
    expect anns.texts(css(".forecast :is(h3, .score strong)")) == ["Reef", "3.7"]
    expect anns.texts(css(".byline")) == ["Bo, 5 Feb 2027", "Bo, 6 Feb 2027", "You, 4 Feb 2027"]

    bos = open_tab("/logbook?search=Reef", browser: "phone")
    sign_in_by_form(bos, "bo", "a-password")
    expect bos.is_visible("That account has been disabled.")
    choose_for(office, "bo", "Enable")
    sign_in_by_form(bos, "bo", "a-password")
    expect column(bos, 1) == ["6 Feb 2027, 6:00 am", "5 Feb 2027, 6:00 am"]
  })
}

test "a member who's disabled as they log a session still has their note once they're back"
    with scenarios, test_tabs {
  play(() => {
    tab = club_at_noon().bo.open_tab("/log")
    tab.type("Note", "Long lefts")
    office = signed_in("admin").open_tab("/people")
    choose_for(office, "bo", "Disable")
    wait(5s)
    expect tab.is_visible("Your session has ended.") and tab.is_visible("Sign in")
    choose_for(office, "bo", "Enable")
    sign_in_by_form(tab, "bo", "a-password")
    expect not tab.is_visible("Your session has ended.") and tab.value("Note") == "Long lefts"
  })
}

test "a captain invites someone, and withdraws the invitation" with scenarios, test_tabs {
  play(() => {
    office = club_at_noon().cap.open_tab("/people")
    office.type("Their name", "Dee")
    office.type("Their email", "dee@example.com")
    office.click("Invite")
    everyone = css(".wide :is(h2, li strong)")
    expect office.texts(everyone) == ["5 people", "Admin", "Ann", "Bo", "cap", "Dee"]
    choose_for(office, "dee", "Withdraw invitation")
    expect office.texts(everyone) == ["4 people", "Admin", "Ann", "Bo", "cap"]
  })
}
