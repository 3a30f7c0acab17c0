// What the server saves, and the rules that it follows. Rows are held in memory, and each change is
// synced to a log on disk before the reply is sent.
import time
import unicode
import server/members
import server/private_rows { Private }
import server/saved_state
import server/store
import ../share/conditions { Conditions, Rating }
import ../share/day_sheets { DaySheet }
import ../share/regions { Region }
import ./access
import ./club_time
import ./names { key_of_you, name_key }
import ./roles { Role }
import ./sharing

// A form shows the message that follows each `where`.
pub type UserName = Text
  where not it.is_blank() and it.char_count() <= 100, "Enter a name of up to 100 characters."

pub type SpotName = Text
  where not unicode.trim(it).is_empty() and it.char_count() <= 60,
    "Enter a name of up to 60 characters."

pub type Description = Text where it.char_count() <= 300, "Keep it to 300 characters."

pub data SpotDetails { name: SpotName, description: Description = "" }

// A surf break. The code calls it a spot, since `break` is a keyword.
pub data Spot { details: SpotDetails, is_retired: Bool = false }

pub data SpotIndexes { name: store.Index<Text> }

// `State.rules` keeps names apart. With a unique index, the server wouldn't start if two saved
// names came to share a key, as they may whenever `name_key` or Unicode changes.
pub SpotIndexes is store.Indexes<Text, Spot> {
  fn add_keys(edit self, _id: Text, spot: Spot) { @name.add(name_key(spot.details.name)) }
}

pub data NameIndexes { name: store.Index<Text> }

// This isn't unique either, since members may have shared a name from before that was refused.
pub NameIndexes is store.Indexes<Text, UserName> {
  fn add_keys(edit self, _id: Text, name: UserName) { @name.add(name_key(name)) }
}

pub type SessionDate = time.Date where it.year >= 1950, "Check the year."
pub type StartTime = time.TimeOfDay where it.second == 0 and it.ms == 0, "Leave out the seconds."
pub type Note = Text where it.char_count() <= 500, "Keep the note to 500 characters."

// All that a member says about a session. Its date and time are by the club's clock.
pub data SessionDetails {
  spot_id: Text,
  date: SessionDate,
  time: StartTime,
  conditions: Conditions,
  rating: Rating,
  note: Note = "",
}

pub fn SessionDetails.start(self) -> (time.Date, time.TimeOfDay) { (@date, @time) }

// A session as it's saved, inside a `Private` that its author owns.
pub data LogEntry { details: SessionDetails, logged_at: Moment }

pub data SessionIndexes {
  spot: store.Index<Text>,
  author_and_spot: store.Index<(Text, Text)>,
  start: store.Index<(Text, time.Date, Int)>,
}

pub SessionIndexes is store.Indexes<Text, Private<LogEntry>> {
  fn add_keys(edit self, _id: Text, stored: Private<LogEntry>) {
    details = stored.read_for_index(@spot).details
    @spot.add(details.spot_id)
    @author_and_spot.add((stored.owner, details.spot_id))
    @start.add_unique(start_key(stored.owner, details))
  }
}

// No two sessions share this, since nobody paddles out twice at once.
pub fn start_key(author_id: Str, details: SessionDetails) -> (Text, time.Date, Int) {
  (author_id, details.date, details.time.ms_since_midnight())
}

// Each save gives a new `revision`, so that one is noticed even if it puts back an earlier sheet.
pub data SavedSheet { entries: DaySheet, saved_by: Text, revision: Text }

pub type State {
  pub region: Region = :sydney,

  // By user id. Show these to others, and not email addresses.
  pub names: store.Table<Text, UserName, store.InMemory, NameIndexes> = store.Table(),
  pub spots: store.Table<Text, Spot, store.InMemory, SpotIndexes> = store.Table(),  // by id
  pub sessions: store.Table<Text, Private<LogEntry>, store.InMemory, SessionIndexes> =
    store.Table(),
  pub sheets: store.Table<time.Date, SavedSheet> = store.Table(),

  // How often each day's sheet has been removed, so that one is noticed even if it has come and
  // gone.
  pub sheet_removals: store.Table<time.Date, Int> = store.Table(),

  // The club's date when a member last closed a break by taking a session back, by the break's id
  // and theirs. A row stays if they reopen the break, since it may close again within the 30 days.
  // Even a key is a secret, so the table is private to this file.
  take_backs: store.Table<(Text, Text), time.Date> = store.Table(),
}

pub State is store.Tables

pub spec fn State.taken_back_on(self, spot_id: Str, member_id: Str) -> time.Date? {
  @take_backs.row((spot_id, member_id))
}

pub data TakeBack { member_id: Text, date: time.Date }

// This has every one, however old. Use `access.take_backs_at` for those that a member may see.
pub fn State.all_take_backs_at(self, spot_id: Str) -> List<TakeBack> {
  claim every one in result { @taken_back_on(spot_id, one.member_id) == one.date }
  claim every member_id: Text {
    if @taken_back_on(spot_id, member_id) is some(date) { result.has(TakeBack { member_id, date }) }
  }

  claim result.strictly_sorted((one, next) => one.member_id < next.member_id)

  @take_backs.all()
    .under(spot_id)
    .to_list()
    .map(((key, date)) => TakeBack { member_id: key.1, date })
}

// A new time zone can take the club's date back a day, so this keeps whichever date is later.
pub fn State.record_take_back(edit self, spot_id: Str, member_id: Str, today: time.Date) {
  earlier = @take_backs.get((spot_id, member_id)) else today
  @take_backs.put((spot_id, member_id), max(earlier, today))
}

pub const database = saved_state.Database<State>.new()

// Users sign in with an email address that they've shown is theirs. Their session is in a cookie.
pub const store_options: saved_state.Options = saved_state.Options {
  members: members.Options {
    token_transport: :cookie,
    names: :confirmed_emails,
    // So that an admin who leaves can be removed by another. Any admin can then demote or disable
    // the rest.
    top_role: Role.admin.rank(),
  },
}

pub State is saved_state.Stored {
  keeps_members = true
  keeps_jobs = true
  staff_role = Role.captain.rank()  // The lowest rank for an export that takes `Staff`.

  // This runs after every change. If a rule is broken, nothing is saved. Each `proved require` has
  // `stet prove` show that no mutation can break its rule.
  fn rules(before: State, after: State, edit tx: saved_state.Tx) {
    State { region, names, spots, sessions, sheets, sheet_removals, take_backs } = after
    is_captain = tx.role >= Role.captain.rank()

    only_own_name = names.all_changes(before.names, (member_id, _, _) => member_id == tx.user_id)
    tx.guard_rule("only a captain can set someone else's name", only_own_name or is_captain)

    own_names = names.all_changes(before.names, (member_id, old_name, new_name) => {
      key = name_key(new_name else return true)

      // Only the server's settings add an admin who is their own caller.
      is_from_settings =
        old_name is none and member_id == tx.user_id and tx.role >= Role.admin.rank()
      is_from_settings
        or (old_name is some(was) and name_key(was) == key)
        or (not key.is_empty() and key != key_of_you and names.count_by(it => it.name, key) == 1)
    })

    tx.guard_rule("each member is given a name of their own", own_names)

    kept_region =
      tx.keeps_rule("only a captain sets the time zone", region == before.region or is_captain)
    proved require kept_region

    only_captains = spots.all_changes(before.spots, (_, _, _) => is_captain)
    kept_only_captains = tx.keeps_rule("only a captain changes the list of breaks", only_captains)
    proved require kept_only_captains

    spots_stay = spots.all_changes(before.spots, (_, _, spot) => spot is not none)
    kept_spots_stay = tx.keeps_rule("a break is never deleted", spots_stay)
    proved require kept_spots_stay

    names_differ = spots.all_new_values(
      before.spots,
      spot => name_key(spot.details.name),
      key => not key.is_empty() and spots.count_by(it => it.name, key) == 1,
    )
    tx.guard_rule("each break is given a name of its own", names_differ)

    only_authors = sessions.all_old_rows(before.sessions, stored => stored.owner == tx.user_id)
      and sessions.all_new_values(before.sessions, stored => stored.owner, id => id == tx.user_id)
    kept_only_authors =
      tx.keeps_rule("only its author logs, changes or deletes a session", only_authors)
    proved require kept_only_authors

    at_open_spots = sessions.all_new_values(
      before.sessions,
      stored => stored.read(private_rows.read_as(stored.owner))?.details.spot_id,
      spot_id => spot_id is some(id) and spots.get(id)?.is_retired == false,
    )
    kept_open_spots =
      tx.keeps_rule("a session is only added to a break that's in use", at_open_spots)
    proved require kept_open_spots

    no_later_if_retired = sessions.all_changes(before.sessions, (_, old_row, new_row) => {
      saved = details_in(new_row) else return true
      spots.get(saved.spot_id)?.is_retired != true
        or (details_in(old_row) is some(was) and saved.date <= was.date)
    })

    kept_no_later =
      tx.keeps_rule("a session at a retired break isn't given a later date", no_later_if_retired)
    proved require kept_no_later

    have_started = sessions.all_new_values(
      before.sessions,
      stored => stored.read(private_rows.read_as(stored.owner))?.details.start(),
      start => {
        now = club_time.at(region, tx.now)
        start is some(started) and started <= (now.date, now.time)
      },
    )
    kept_started = tx.keeps_rule("a session isn't logged before it starts", have_started)
    proved require kept_started

    are_recorded = sessions.all_changes(before.sessions, (_, old_row, _) => {
      (some(stored), some(was)) = (old_row, details_in(old_row)) else return true
      today = club_time.at(region, tx.now).date
      not sharing.is_in_past_year(was.date, today)
        or access.is_open_to(after, stored.owner, was.spot_id, today)
        or (take_backs.get((was.spot_id, stored.owner)) is some(date) and date >= today)
    })

    kept_recorded =
      tx.keeps_rule("closing a break by taking a session back is recorded", are_recorded)
    proved require kept_recorded

    records_last = take_backs.all_changes(
      before.take_backs,
      ((_, member_id), old_date, new_date) => {
        member_id == tx.user_id and new_date is some(date) and date >= (old_date else date)
      },
    )
    kept_records_last = tx.keeps_rule(
      "a take-back is its member's own, and is never erased or backdated",
      records_last,
    )
    proved require kept_records_last

    in_coming_week = sheets.all_changes(before.sheets, (date, _, _) => {
      day_sheets.is_in_coming_week(date, club_time.at(region, tx.now).date)
    })

    kept_coming_week =
      tx.keeps_rule("only the sheets for today and the next six days change", in_coming_week)
    proved require kept_coming_week

    are_signed = sheets.all_changes(before.sheets, (_, _, sheet) => {
      sheet is none or sheet?.saved_by == tx.user_id
    })

    kept_signed = tx.keeps_rule("a sheet names whoever last saved it", are_signed)
    proved require kept_signed

    are_counted = sheets.all_changes(before.sheets, (date, _, sheet) => {
      sheet is not none
        or (sheet_removals.get(date) else 0) > (before.sheet_removals.get(date) else 0)
    })

    counts_rise = sheet_removals.all_changes(before.sheet_removals, (_, old_count, new_count) => {
      (new_count else 0) >= (old_count else 0)
    })

    kept_counted =
      tx.keeps_rule("each removal of a sheet is counted for good", are_counted and counts_rise)
    proved require kept_counted

    sheets_stand_alone = sheets.all_changes(before.sheets, (_, _, _) => false)
      or (sessions.all_changes(before.sessions, (_, _, _) => false) and region == before.region)
    kept_alone =
      tx.keeps_rule("a sheet never changes a session or opens a break", sheets_stand_alone)
    proved require kept_alone
  }
}

fn details_in(row: Private<LogEntry>?) -> SessionDetails? {
  stored = try row
  stored.read(private_rows.read_as(stored.owner))?.details
}
