import test_tabs { BrowserTab, open_tab }
import server/scenarios {
  Checkpoint, TestClient, anonymous, as_user, becomes_true, checkpoint, last_as_reply, wait,
}
import ./main { play }
import ./testing/accounts { captain, joined }
import ./testing/actions { add_spot, log_session }
import ./testing/samples { surf }
import ./testing/screens { column, sign_in_by_form }

test "signing in takes the right password, which its owner can change" with scenarios, test_tabs {
  play(() => {
    (_, tab) = (joined("ann"), open_tab("/"))
    sign_in_by_form(tab, "ann", "a-wrong-one")
    expect tab.is_visible("Those details don't match an account.")
    sign_in_by_form(tab, "ann", "a-password")
    tab.visit("/account")
    tab.type("Current password", "a-password")
    tab.type("New password", "another-password")
    tab.click("Change password")
    expect tab.is_visible("Your password has been changed.")
  })
}

test "nobody joins without an invitation" with scenarios {
  play(() => {
    (since, code) = (checkpoint(), each(none, some(""), some("123456")))
    joining = Server.account.join("bo", "bo@example.com", "a-password", code.map(it => Text(it)))
    expect anonymous().send(joining) fails e
      and e.kind is :forbidden
      and e.message == "You need an invitation to join."
    wait(1m)
    expect since.outgoing_calls("MAIL").is_empty()
    expect anonymous().send(Server.account.sign_in("bo@example.com", "a-password")) fails _
  })
}

test "a member's new name is shown on their sessions" with scenarios, test_tabs {
  play(() => {
    (ann, bo, point) = (joined("ann"), joined("bo"), add_spot(captain(), "The Point"))
    _ = (log_session(ann, surf(point)), log_session(bo, surf(point, at: "09:00")))
    tab = ann.open_tab("/account")
    tab.type("The name on your sessions", "Annie")
    tab.click("Change name")
    expect column(bo.open_tab("/breaks/{point}"), 2) == ["You", "Annie"]
  })
}
