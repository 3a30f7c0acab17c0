// Nobody passes as someone else, whether by a rename or by an invitation.
import calls { Edit }
import random
import tasks
import test_tabs { css }
import server/members
import server/saved_state
import server/scenarios { TestClient, anonymous, checkpoint, wait }
import server/store
import ./account
import ./main { play, play_after_upgrade }
import ./people
import ./reset
import ./state
import ./testing/accounts { captain, id_of, invited, joined, mailed_code, rename_member, signed_in }
import ./testing/actions { add_spot, log_session }
import ./testing/samples { respell, surf }

with scenarios

// Invites `mailbox`@example.com.
fn invite(staff: TestClient, mailbox: Str, name: Str) {
  staff.send(Server.people.invite(name, "{mailbox}@example.com", :member))
}

const is_taken = "Someone in the club already has that name. Try adding a surname or an initial."

test "a member can't become You, another member or a blank" {
  play(() => {
    (_, bo) = (joined("Ann"), joined("Bo"))
    for name in ["You", " y o u ", "\u{3164}", "\u{ad}", "\u{2800}", "You\u{2800}"] {
      expect rename_member(bo, name) fails e and e.kind is :invalid
    }

    expect rename_member(bo, "ANN") fails e and e.message == is_taken
    expect bo.send(Server.account.my_name()) == "Bo"
    for name in ["BO", "Ann B", "Young"] {
      rename_member(bo, name)
      expect bo.send(Server.account.my_name()) == name
    }
  })
}

test "an invitation under a taken name sends no mail and adds nobody, even once its owner has left" {
  play(() => {
    ((_, ann_id), cap) = (invited("Ann"), captain())
    if each(false, true) { cap.send(Server.people.set_disabled(ann_id, true)) }
    (everyone, since) = (cap.send(Server.people.list()), checkpoint())
    expect invite(cap, "new", "ann") fails e and e.message == is_taken
    for name in ["You", "\u{3164}"] {
      expect invite(cap, "new", name) fails e and e.kind is :invalid
    }

    wait(1m)
    expect since.outgoing_calls("MAIL").is_empty() and cap.send(Server.people.list()) == everyone
  })
}

test "an invitation can be sent again, and holds its name until it's withdrawn" {
  play(() => {
    (bo, cap) = (joined("Bo"), captain())
    for _ in 0..2 {
      since = checkpoint()
      invite(cap, "new", "Cy")
      _ = mailed_code("new", since)
    }

    expect rename_member(bo, "Cy") fails e and e.message == is_taken
    cap.send(Server.people.withdraw(id_of(cap, "new")))
    rename_member(bo, "Cy")
  })
}

test "an invitation still works after a second one to that address is refused" {
  play(() => {
    (cap, since) = (captain(), checkpoint())
    invite(cap, "new", "Cy")
    code = mailed_code("new", since)
    expect invite(cap, "new", "Cap") fails e and e.message == is_taken
    anonymous().send(Server.reset.set_password(code, "a-password"))
    expect signed_in("new").send(Server.account.my_name()) == "Cy"
  })
}

test "both forms say why a name is refused" with test_tabs {
  play(() => {
    (_, tab) = (joined("Ann"), captain().open_tab("/people"))
    tab.type("Their name", "ann")
    tab.type("Their email", "new@example.com")
    tab.click("Invite")
    expect tab.texts(css(".field-error")) == [is_taken]
    expect tab.attribute("Their name", "aria-invalid") == "true"

    tab.visit("/account")
    tab.type("The name on your sessions", "you")
    tab.click("Change name")
    expect tab.texts(css(".form-error"))
      == ["Each member's own sessions say “You”, so choose another name."]
  })
}

test "of several who ask for a name at once, one gets it" {
  play(() => {
    simulate(only: [], () => {
      (ann, bo, cap) = (joined("Ann"), joined("Bo"), captain())
      replies = tasks.map_index(3, i => match i {
        0 => ann.post_call(Server.account.rename(Edit.of("Ann", "Kim")))
        1 => bo.post_call(Server.account.rename(Edit.of("Bo", "KIM")))
        else => cap.post_call(Server.people.invite("kim", "new@example.com", :member))
      })

      expect replies.count(reply => reply.status() == 200) == 1
      expect replies.count(reply => reply.contains(is_taken)) == 2
    })
  })
}

test "a name is given just if it shows, isn't You and is nobody else's" (seed: u32) {
  set_time_limit(2m)
  play(() => {
    (ann, bo, cap) = (joined("Ann"), joined("Bo"), captain())

    // Each mailbox's name, before it's respelled.
    var plain = Map.of(["ann", "bo", "cap", "admin"], name => (Text(name), Text(name)))
    var rng = random.new(seed)
    for step in 0..30 {
      mailbox = ["ann", "bo", "new", "other"][rng.below(4)]
      name = ["ann", "bo", "admin", "kim", "kím", "you", "young", ""][rng.below(8)]
      typed = "{respell(name, seed +% u32(step))}\u{ad}"
      reply = match mailbox {
        "ann" | "bo" => {
          member = if mailbox == "ann" { ann } else { bo }
          was = member.send(Server.account.my_name())
          member.post_call(Server.account.rename(Edit.of(was, typed)))
        }
        else => cap.post_call(Server.people.invite(typed, "{mailbox}@example.com", :member))
      }

      is_free = name != ""
        and name != "you"
        and plain.all((other, their_name) => other == mailbox or their_name != name)
      expect reply.status() == if is_free { 200 } else { 400 }
      if is_free { plain[mailbox] = name }
      everyone = cap.send(Server.people.list())
      expect everyone.size == plain.size
      if is_free {
        expect everyone.any(it => it.email == "{mailbox}@example.com" and it.name == typed)
      }
    }
  })
}

// ## Names that were saved before they had to differ

type EarlierState { names: store.Table<Text, state.UserName> = store.Table() }

EarlierState is store.Tables

EarlierState is saved_state.Stored {
  keeps_members = true
  keeps_jobs = true

  fn rules(_before: EarlierState, _after: EarlierState, edit _tx: saved_state.Tx) {}
}

// Saves accounts as a release that took any name would have. Each one's address is in a variable.
pub fn earlier_release() {
  database = saved_state.Database<EarlierState>.new()
  accounts: List<(Literal, Text)> = [
    ("ANN", "Ann"), ("ANNE", "Ann"), ("YOU", "You"), ("FIRST", "Admin"),
  ]
  with saved_state.Store = database.open(state.store_options) {
    for (setting, name) in accounts {
      members.add_admin_from_env_with(setting, "ADMIN_PASSWORD", database, (draft, added) => {
        draft.state.names.insert(added.id, name)
      })
    }
  }
}

test "names that are already saved stay, and don't stop a start or a new admin" {
  addresses = ["ANN", "ANNE", "YOU", "FIRST"].map(it => "{it}={it.lower_ascii()}@example.com")
  play_after_upgrade(addresses.join(" "), () => {
    admin = signed_in("admin")
    expect admin.send(Server.people.list()).map(it => it.name).sorted()
      == ["Admin", "Admin", "Ann", "Ann", "You"]
    point = add_spot(admin, "The Point")
    for name in ["ann", "anne", "you"] { _ = log_session(signed_in(name), surf(point)) }

    ann = signed_in(each("ann", "anne"))
    rename_member(ann, "ANN")
    rename_member(ann, "Ann B")
    expect rename_member(ann, "Ann") fails e and e.message == is_taken
  })
}
