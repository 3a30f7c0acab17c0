// Signing in, and a user's own account.
import calls { Edit }
import server/backend { Password, Session, Tx, User }
import ./names { key_of_you, name_key }
import ./roles { Role }
import ./state { database, State }

pub type UserName = state.UserName

pub fn name_of(db: State, user_id: Str) -> Text { db.names.get(user_id) else "" }

// Refuses a name by which a member could pass as someone else. They may always respell their own.
pub fn check_name(db: State, member_id: Str, name: Str, field: Str? = none) {
  key = name_key(name)
  if db.names.get(member_id) is some(own) and name_key(own) == key { return }
  if key.is_empty() { fail calls.invalid("Enter a name.", field: field) }
  if key == key_of_you {
    fail calls.invalid(
      "Each member's own sessions say “You”, so choose another name.",
      field: field,
    )
  }

  if db.names.count_by(it => it.name, key) > 0 {
    fail calls.invalid(
      "Someone in the club already has that name. Try adding a surname or an initial.",
      field: field,
    )
  }
}

export query my_name(user: User, db: State) -> UserName {
  db.names.get(user.id) else panic("every account has a name")
}

export mutation rename(edit db: State, edit tx: Tx, change: Edit<UserName>) -> UserName {
  name = change.over(db.names.get(tx.user_id) else panic("every account has a name"))
  check_name(db, tx.user_id, name)
  db.names.put(tx.user_id, name)
  name
}

export query is_captain(user: User) -> Bool { user.role >= Role.captain.rank() }
export query is_admin(user: User) -> Bool { user.role >= Role.admin.rank() }

// The ratings are for the club alone, so members are invited (people.stet). The page never calls
// this, which only tells anyone who does why they can't join.
export mutation join(
  edit _session: Session,
  name: UserName,
  email: Text,
  password: Password,
  code: Text?,
) by anyone {
  safe to repeat

  // A request has to fit these parameters, by name, to get this far.
  _ = (name, email, password, code)
  fail calls.forbidden("You need an invitation to join.")
}

export mutation sign_in(edit session: Session, email: Text, password: Password) by anyone {
  safe to repeat

  backend.sign_in(edit session, email, password, database)
}

export mutation change_password(
  edit session: Session,
  user: User,
  old_password: Password,
  new_password: Password,
) {
  backend.change_password(edit session, user, old_password, new_password, database, (_, _) => {})
}
