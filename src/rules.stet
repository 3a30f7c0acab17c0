// The rules that every change to the tables has to pass: first the list of them, and then what each
// one tests, by subject. state.tests breaks each on purpose.
part of state

pub State is saved_state.Stored {
  keeps_members = true
  keeps_jobs = true
  staff_role = Role.captain.rank()  // The lowest rank for an export that takes `Staff`.

  // This runs after every change. If a rule is broken, nothing is saved. Each `proved require` has
  // `stet prove` show that no mutation can break its rule, and only does that from in here.
  fn rules(before: State, after: State, edit tx: Tx) {
    // A new table won't compile until it's listed here, so give it its rules then.
    State {
      region: _,
      names: _,
      spots: _,
      sessions: _,
      sheets: _,
      sheet_removals: _,
      take_backs: _,
    } = after

    change = Change { before, after, user_id: tx.user_id, role: tx.role, now: tx.now }
    tx.guard_rule(
      "only a captain can set someone else's name",
      change.sets_only_own_name() or change.is_by_captain(),
    )
    tx.guard_rule("each member is given a name of their own", change.member_names_differ())

    kept_region =
      tx.keeps_rule("only a captain sets the time zone", change.only_captain_sets_region())
    proved require kept_region
    kept_only_captains = tx.keeps_rule(
      "only a captain changes the list of breaks",
      change.only_captain_changes_spots(),
    )
    proved require kept_only_captains
    kept_spots_stay = tx.keeps_rule("a break is never deleted", change.spots_stay())
    proved require kept_spots_stay
    tx.guard_rule("each break is given a name of its own", change.spot_names_differ())

    kept_only_authors = tx.keeps_rule(
      "only its author logs, changes or deletes a session",
      change.only_author_changes_session(),
    )
    proved require kept_only_authors
    kept_in_use = tx.keeps_rule(
      "a session is only added to a break that's in use",
      change.sessions_go_to_spots_in_use(),
    )
    proved require kept_in_use
    kept_no_later = tx.keeps_rule(
      "a session at a retired break isn't given a later date",
      change.no_later_date_if_retired(),
    )
    proved require kept_no_later
    kept_started =
      tx.keeps_rule("a session isn't logged before it starts", change.sessions_have_started())
    proved require kept_started

    kept_recorded = tx.keeps_rule(
      "closing a break by taking a session back is recorded",
      change.take_backs_are_recorded(),
    )
    proved require kept_recorded
    kept_records_last = tx.keeps_rule(
      "a take-back is its member's own, and is never erased or backdated",
      change.take_backs_are_own_and_last(),
    )
    proved require kept_records_last

    kept_coming_week = tx.keeps_rule(
      "only the sheets for today and the next six days change",
      change.sheets_change_in_coming_week(),
    )
    proved require kept_coming_week
    kept_signed = tx.keeps_rule("a sheet names whoever last saved it", change.sheets_are_signed())
    proved require kept_signed
    kept_counted = tx.keeps_rule(
      "each removal of a sheet is counted for good",
      change.sheet_removals_are_counted(),
    )
    proved require kept_counted
    kept_alone = tx.keeps_rule(
      "a sheet never changes a session or opens a break",
      change.sheets_change_alone(),
    )
    proved require kept_alone
  }
}

// The tables on each side of a change, with who is making it and when.
type Change { before: read State, after: read State, user_id: Text, role: Int, now: Moment }

fn Change.is_by_captain(self) -> Bool { @role >= Role.captain.rank() }

// ## Members' names

fn Change.sets_only_own_name(self) -> Bool {
  @after.names.all_changes(@before.names, (member_id, _, _) => member_id == @user_id)
}

fn Change.member_names_differ(self) -> Bool {
  @after.names.all_changes(@before.names, (member_id, old_name, new_name) => {
    key = name_key(new_name else return true)

    // Only the server's settings add an admin who is their own caller.
    is_from_settings = old_name is none and member_id == @user_id and @role >= Role.admin.rank()
    is_from_settings
      or (old_name is some(was) and name_key(was) == key)
      or (not key.is_empty()
        and key != key_of_you
        and @after.names.count_by(it => it.name, key) == 1)
  })
}

// ## The time zone and the breaks

fn Change.only_captain_sets_region(self) -> Bool {
  @after.region == @before.region or @is_by_captain()
}

fn Change.only_captain_changes_spots(self) -> Bool {
  @after.spots.all_changes(@before.spots, (_, _, _) => @is_by_captain())
}

fn Change.spots_stay(self) -> Bool {
  @after.spots.all_changes(@before.spots, (_, _, spot) => spot is not none)
}

fn Change.spot_names_differ(self) -> Bool {
  @after.spots.all_new_values(
    @before.spots,
    spot => name_key(spot.details.name),
    key => not key.is_empty() and @after.spots.count_by(it => it.name, key) == 1,
  )
}

// ## Sessions

fn details_in(row: Private<LogEntry>?) -> SessionDetails? {
  stored = try row
  stored.read(private_rows.read_as(stored.owner))?.details
}

fn Change.only_author_changes_session(self) -> Bool {
  @after.sessions.all_old_rows(@before.sessions, stored => stored.owner == @user_id)
    and @after.sessions.all_new_values(
      @before.sessions,
      stored => stored.owner,
      id => id == @user_id,
    )
}

fn Change.sessions_go_to_spots_in_use(self) -> Bool {
  @after.sessions.all_new_values(
    @before.sessions,
    stored => details_in(stored)?.spot_id,
    spot_id => spot_id is some(id) and @after.spots.get(id)?.is_retired == false,
  )
}

fn Change.no_later_date_if_retired(self) -> Bool {
  @after.sessions.all_changes(@before.sessions, (_, old_row, new_row) => {
    saved = details_in(new_row) else return true
    @after.spots.get(saved.spot_id)?.is_retired != true
      or (details_in(old_row) is some(was) and saved.date <= was.date)
  })
}

fn Change.sessions_have_started(self) -> Bool {
  @after.sessions.all_new_values(
    @before.sessions,
    stored => details_in(stored)?.start(),
    start => {
      now = club_time.at(@after.region, @now)
      start is some(started) and started <= (now.date, now.time)
    },
  )
}

// ## Take-backs

fn Change.take_backs_are_recorded(self) -> Bool {
  @after.sessions.all_changes(@before.sessions, (_, old_row, _) => {
    (some(stored), some(was)) = (old_row, details_in(old_row)) else return true
    today = club_time.at(@after.region, @now).date
    not sharing.is_in_past_year(was.date, today)
      or access.is_open_to(@after, stored.owner, was.spot_id, today)
      or (@after.take_backs.get((was.spot_id, stored.owner)) is some(date) and date >= today)
  })
}

fn Change.take_backs_are_own_and_last(self) -> Bool {
  @after.take_backs.all_changes(@before.take_backs, ((_, member_id), old_date, new_date) => {
    member_id == @user_id and new_date is some(date) and date >= (old_date else date)
  })
}

// ## Day sheets

fn Change.sheets_change_in_coming_week(self) -> Bool {
  @after.sheets.all_changes(@before.sheets, (date, _, _) => {
    day_sheets.is_in_coming_week(date, club_time.at(@after.region, @now).date)
  })
}

fn Change.sheets_are_signed(self) -> Bool {
  @after.sheets.all_changes(@before.sheets, (_, _, sheet) => {
    sheet is none or sheet?.saved_by == @user_id
  })
}

fn Change.sheet_removals_are_counted(self) -> Bool {
  are_counted = @after.sheets.all_changes(@before.sheets, (date, _, sheet) => {
    sheet is not none
      or (@after.sheet_removals.get(date) else 0) > (@before.sheet_removals.get(date) else 0)
  })

  counts_rise = @after.sheet_removals.all_changes(
    @before.sheet_removals,
    (_, old_count, new_count) => (new_count else 0) >= (old_count else 0),
  )

  are_counted and counts_rise
}

fn Change.sheets_change_alone(self) -> Bool {
  @after.sheets.all_changes(@before.sheets, (_, _, _) => false)
    or (@after.sessions.all_changes(@before.sessions, (_, _, _) => false)
      and @after.region == @before.region)
}
