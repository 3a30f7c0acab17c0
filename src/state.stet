// What the server saves, and the rules that it follows. Rows are held in memory, and each change is
// synced to a log on disk before the reply is sent.
import unicode
import server/members
import server/saved_state
import server/store
import ../share/regions { Region }
import ./roles { Role }

// A form shows the message that follows each `where`.
pub type UserName = Text
  where not it.is_blank() and it.char_count() <= 100, "Enter a name of up to 100 characters."

pub type SpotName = Text
  where not unicode.trim(it).is_empty() and it.char_count() <= 60,
    "Enter a name of up to 60 characters."

pub type Description = Text where it.char_count() <= 300, "Keep it to 300 characters."

pub data SpotDetails { name: SpotName, description: Description = "" }

// A surf break. The code calls it a spot, since `break` is a keyword.
pub data Spot { details: SpotDetails, is_retired: Bool = false }

pub data SpotIndexes { name: store.Index<Text> }

pub SpotIndexes is store.Indexes<Text, Spot> {
  fn add_keys(edit self, _id: Text, spot: Spot) { @name.add_unique(name_key(spot.details.name)) }
}

// Two names are the same if they differ only in their capitals or spacing.
pub fn name_key(name: Str) -> Text { unicode.name_key(name).replace(" ", "") }

pub type State {
  pub region: Region = :sydney,

  // By user id. Show these to others, and not email addresses.
  pub names: store.Table<Text, UserName> = store.Table(),
  pub spots: store.Table<Text, Spot, store.InMemory, SpotIndexes> = store.Table(),  // by id
}

pub State is store.Tables

pub const database = saved_state.Database<State>.new()

// Users sign in with an email address that they've shown is theirs. Their session is in a cookie.
pub const store_options: saved_state.Options = saved_state.Options {
  members: members.Options {
    token_transport: :cookie,
    names: :confirmed_emails,
    // So that an admin who leaves can be removed by another. Any admin can then demote or disable
    // the rest, so say that in your README.
    top_role: Role.admin.rank(),
  },
}

pub State is saved_state.Stored {
  keeps_members = true
  keeps_jobs = true
  staff_role = Role.captain.rank()  // The lowest rank for an export that takes `Staff`.

  // This runs after every change. If a rule is broken, nothing is saved. Each `proved require` has
  // `stet prove` show that no mutation can break its rule.
  fn rules(before: State, after: State, edit tx: saved_state.Tx) {
    State { region, names, spots } = after
    is_captain = tx.role >= Role.captain.rank()

    only_own_name = names.all_changes(before.names, (member_id, _, _) => member_id == tx.user_id)
    tx.guard_rule("only a captain can set someone else's name", only_own_name or is_captain)

    kept_region =
      tx.keeps_rule("only a captain sets the time zone", region == before.region or is_captain)
    proved require kept_region

    only_captains = spots.all_changes(before.spots, (_, _, _) => is_captain)
    kept_only_captains = tx.keeps_rule("only a captain changes the list of breaks", only_captains)
    proved require kept_only_captains

    spots_stay = spots.all_changes(before.spots, (_, _, spot) => spot is not none)
    kept_spots_stay = tx.keeps_rule("a break is never deleted", spots_stay)
    proved require kept_spots_stay
  }
}
