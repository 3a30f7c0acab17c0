// What the server saves. Rows are held in memory, and each change is synced to a log on disk before
// the reply is sent. rules.stet has the rules that a change has to pass.
part rules

import time
import unicode
import server/members
import server/private_rows { Private }
import server/saved_state { Tx }
import server/store
import ../share/conditions { Conditions, Rating }
import ../share/day_sheets { DaySheet }
import ../share/regions { Region }
import ./access
import ./club_time
import ./names { key_of_you, name_key }
import ./roles { Role }
import ./sharing

// A form shows the message that follows each `where`.
pub type UserName = Text
  where not it.is_blank() and it.char_count() <= 100, "Enter a name of up to 100 characters."

pub type SpotName = Text
  where not unicode.trim(it).is_empty() and it.char_count() <= 60,
    "Enter a name of up to 60 characters."

pub type Description = Text where it.char_count() <= 300, "Keep it to 300 characters."

pub data SpotDetails { name: SpotName, description: Description = "" }

// A surf break. The code calls it a spot, since `break` is a keyword.
pub data Spot { details: SpotDetails, is_retired: Bool = false }

pub data SpotIndexes { name: store.Index<Text> }

// `State.rules` keeps names apart. With a unique index, the server wouldn't start if two saved
// names came to share a key, as they may whenever `name_key` or Unicode changes.
pub SpotIndexes is store.Indexes<Text, Spot> {
  fn add_keys(edit self, _id: Text, spot: Spot) { @name.add(name_key(spot.details.name)) }
}

pub data NameIndexes { name: store.Index<Text> }

// This isn't unique either, since members may have shared a name from before that was refused.
pub NameIndexes is store.Indexes<Text, UserName> {
  fn add_keys(edit self, _id: Text, name: UserName) { @name.add(name_key(name)) }
}

pub type SessionDate = time.Date where it.year >= 1950, "Check the year."
pub type StartTime = time.TimeOfDay where it.second == 0 and it.ms == 0, "Leave out the seconds."
pub type Note = Text where it.char_count() <= 500, "Keep the note to 500 characters."

// All that a member says about a session. Its date and time are by the club's clock.
pub data SessionDetails {
  spot_id: Text,
  date: SessionDate,
  time: StartTime,
  conditions: Conditions,
  rating: Rating,
  note: Note = "",
}

pub fn SessionDetails.start(self) -> (time.Date, time.TimeOfDay) { (@date, @time) }

// A session as it's saved, inside a `Private` that its author owns.
pub data LogEntry { details: SessionDetails, logged_at: Moment }

pub data SessionIndexes {
  spot: store.Index<Text>,
  author_and_spot: store.Index<(Text, Text)>,
  start: store.Index<(Text, time.Date, Int)>,
}

pub SessionIndexes is store.Indexes<Text, Private<LogEntry>> {
  fn add_keys(edit self, _id: Text, stored: Private<LogEntry>) {
    details = stored.read_for_index(@spot).details
    @spot.add(details.spot_id)
    @author_and_spot.add((stored.owner, details.spot_id))
    @start.add_unique(start_key(stored.owner, details))
  }
}

// No two sessions share this, since nobody paddles out twice at once.
pub fn start_key(author_id: Str, details: SessionDetails) -> (Text, time.Date, Int) {
  (author_id, details.date, details.time.ms_since_midnight())
}

// Each save gives a new `revision`, so that one is noticed even if it puts back an earlier sheet.
pub data SavedSheet { entries: DaySheet, saved_by: Text, revision: Text }

pub type State {
  pub region: Region = :sydney,

  // By user id. Show these to others, and not email addresses.
  pub names: store.Table<Text, UserName, store.InMemory, NameIndexes> = store.Table(),
  pub spots: store.Table<Text, Spot, store.InMemory, SpotIndexes> = store.Table(),  // by id
  pub sessions: store.Table<Text, Private<LogEntry>, store.InMemory, SessionIndexes> =
    store.Table(),
  pub sheets: store.Table<time.Date, SavedSheet> = store.Table(),

  // How often each day's sheet has been removed, so that one is noticed even if it has come and
  // gone.
  pub sheet_removals: store.Table<time.Date, Int> = store.Table(),

  // The club's date when a member last closed a break by taking a session back, by the break's id
  // and theirs. A row stays if they reopen the break, since it may close again within the 30 days.
  // Even a key is a secret, so the table is private to this file.
  take_backs: store.Table<(Text, Text), time.Date> = store.Table(),
}

pub State is store.Tables

pub spec fn State.taken_back_on(self, spot_id: Str, member_id: Str) -> time.Date? {
  @take_backs.row((spot_id, member_id))
}

pub data TakeBack { member_id: Text, date: time.Date }

// This has every one, however old. Use `access.take_backs_at` for those that a member may see.
pub fn State.all_take_backs_at(self, spot_id: Str) -> List<TakeBack> {
  claim every one in result { @taken_back_on(spot_id, one.member_id) == one.date }
  claim every member_id: Text {
    if @taken_back_on(spot_id, member_id) is some(date) { result.has(TakeBack { member_id, date }) }
  }

  claim result.strictly_sorted((one, next) => one.member_id < next.member_id)

  @take_backs.all()
    .under(spot_id)
    .to_list()
    .map(((key, date)) => TakeBack { member_id: key.1, date })
}

// A new time zone can take the club's date back a day, so this keeps whichever date is later.
pub fn State.record_take_back(edit self, spot_id: Str, member_id: Str, today: time.Date) {
  earlier = @take_backs.get((spot_id, member_id)) else today
  @take_backs.put((spot_id, member_id), max(earlier, today))
}

pub const database = saved_state.Database<State>.new()

// Users sign in with an email address that they've shown is theirs. Their session is in a cookie.
pub const store_options: saved_state.Options = saved_state.Options {
  members: members.Options {
    token_transport: :cookie,
    names: :confirmed_emails,
    // So that an admin who leaves can be removed by another. Any admin can then demote or disable
    // the rest.
    top_role: Role.admin.rank(),
  },
}
