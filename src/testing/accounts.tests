// The people in a scene. Each is a client, whose `send` makes a call as the page would, and returns
// its result or fails. Its `post_call` returns the whole reply.
import calls { Edit }
import server/scenarios {
  Checkpoint, TestClient, anonymous, as_user, becomes_true, checkpoint, last_as_reply,
}
import ../account
import ../people
import ../reset
import ../roles { Role }

// Returns a member who has been invited, and has accepted.
pub fn joined(name: Str) -> TestClient { invited(name).0 }

pub fn captain() -> TestClient { invited("cap", :captain).0 }

// Returns someone whom the admin has invited, and their account's id.
pub fn invited(name: Str, role: Role = :member) -> (TestClient, Text) {
  (admin, since) = (signed_in("admin"), checkpoint())
  admin.send(Server.people.invite(name, "{name.lower_ascii()}@example.com", role))
  anonymous().send(Server.reset.set_password(mailed_code(name, since), "a-password"))
  (signed_in(name), id_of(admin, name))
}

// The settings in `play` add an admin, who is `signed_in("admin")`.
pub fn signed_in(name: Str) -> TestClient {
  signing_in = Server.account.sign_in("{name}@example.com", "a-password")
  as_user(name).with_login(anonymous().post_call(signing_in))
}

pub fn id_of(staff: TestClient, name: Str) -> Text {
  (everyone, email) = (staff.send(Server.people.list()), "{name.lower_ascii()}@example.com")
  copy (everyone.first_where(it => it.email == email) else panic("not listed")).id
}

// Returns the code that ends the link in the newest mail to them.
pub fn mailed_code(name: Str, since: Checkpoint) -> Text {
  to_them: Text = "MAIL {name.lower_ascii()}@example.com"
  expect becomes_true(20s, () => not since.outgoing_calls(to_them).is_empty())
  line = copy last_as_reply(since.outgoing_calls(to_them)).body.lines()[0]
  Text(line.cut('#').1 else panic("the mail starts with a link"))
}

pub fn rename_member(member: TestClient, name: Str) {
  _ = member.send(Server.account.rename(Edit.of(member.send(Server.account.my_name()), name)))
}
