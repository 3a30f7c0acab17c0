// The club's day sheets, which any member may enter, correct or remove.
import calls { CallError, Edit, Problem, Seen }
import time { Date }
import server/backend { Now, Tx, User }
import ../share/day_sheets {
  DaySheet, Entries, Line, Turn, Version, Window, end_hour, first_hour, max_lines, max_turns,
}
import ./access
import ./account
import ./club_time
import ./ids
import ./state { SavedSheet, State }
import ./windows

// With no sheet, `entries` has no turns or lines, and `saved_by` is none.
pub data ShownSheet { version: Version, entries: Entries, saved_by: Text? }

export query on_day(_: User, db: State, date: Date) -> ShownSheet { shown(db, date) }

pub data DayWindows { date: Date, windows: List<Window> }

// Gives a day's windows, even those that have ended, for a session's form. With no day, it's today.
export query windows_on(_: User, db: State, now: Now, day: Date?) -> DayWindows {
  date = day else club_time.at(db.region, now).date
  sheet = db.sheets.get(date) else return DayWindows { date, windows: [] }
  DayWindows { date, windows: windows.of_day(sheet.entries) }
}

fn shown(db: State, date: Date) -> ShownSheet {
  removals = db.sheet_removals.get(date) else 0
  saved = db.sheets.get(date) else return ShownSheet {
    version: Version { date, revision: none, removals },
    entries: Entries { turns: [], lines: [] },
    saved_by: none,
  }

  ShownSheet {
    version: Version { date, revision: saved.revision, removals },
    entries: saved.entries,
    saved_by: account.name_of(db, saved.saved_by),
  }
}

// `change` lets the form ask about the parts that two people have both changed. `seen` also stops
// a member whose form took in someone else's save before they began to type.
export mutation save(
  edit db: State,
  edit tx: Tx,
  seen: Seen<Version>,
  change: Edit<Entries>,
) -> Entries {
  claim if succeeds { db.sheets.row(seen.value.date)?.entries == result }
  claim if succeeds { changes_just_what_was_seen(old db, db, seen.value) }

  date = seen.value.date
  saved = to_change(db, tx, seen)
  entries = checked(change.over(saved.entries))
  revision = ids.new_id(edit tx)
  db.sheets.put(date, SavedSheet { entries, saved_by: tx.user_id, revision })
  entries
}

export mutation remove(edit db: State, edit tx: Tx, seen: Seen<Version>) {
  claim if succeeds { db.sheets.row(seen.value.date) is none }
  claim if succeeds { changes_just_what_was_seen(old db, db, seen.value) }

  version = to_change(db, tx, seen).version
  db.sheets.remove(version.date)
  if version.has_sheet() { db.sheet_removals.put(version.date, version.removals + 1) }
}

// The sheet was still the one on the member's screen. No other sheet or session is touched, and
// each break is open to just those that it was.
spec fn changes_just_what_was_seen(before: State, after: State, seen: Version) -> Bool {
  before.sheets.row(seen.date)?.revision == seen.revision
    and (before.sheet_removals.row(seen.date) else 0) == seen.removals
    and after.sheets.differs_only_at(before.sheets, seen.date)
    and identical(after.sessions, before.sessions)
    and every member_id: Text, spot_id: Text, now: Moment {
      access.has_surfed_lately(after, member_id, spot_id, now)
        == access.has_surfed_lately(before, member_id, spot_id, now)
    }
}

fn to_change(db: State, tx: Tx, seen: Seen<Version>) -> ShownSheet {
  (date, today) = (seen.value.date, club_time.at(db.region, tx.now).date)
  if date < today {
    fail calls.invalid("That day is over, so its sheet can't be changed.")
  }

  if not day_sheets.is_in_coming_week(date, today) {
    fail calls.invalid("A sheet can only be for today or one of the next six days.")
  }

  saved = shown(db, date)
  message = "That wasn't saved, because this sheet has changed since you opened it. Please check it and try again."
  seen.check_unchanged(saved.version, message: message)
  saved
}

// Refuses a sheet with all of its mistakes at once, each beside its own field.
fn checked(entries: Entries) -> DaySheet {
  claim succeeds == day_sheets.is_well_formed(entries)
  claim if succeeds { result == entries }

  if DaySheet.of(entries) is some(sheet) { return sheet }
  var problems = turn_problems(entries.turns) + line_problems(entries.lines)
  first = problems.remove(0)
  fail CallError { ..calls.invalid(first.message, field: first.field), others: problems }
}

fn turn_problems(turns: [Turn]) -> List<Problem> {
  if not (1 <= turns.size <= max_turns) {
    return [problem("turns", "Enter from one to four turns of the tide.")]
  }

  var found = List<Problem>()
  for i in 1..turns.size {
    if turns[i].tide == turns[i - 1].tide {
      found.push(problem("turns[{i}].tide", "High and low have to take turns."))
    }

    if turns[i].time <= turns[i - 1].time {
      found.push(problem("turns[{i}].time", "This has to be later than the turn above."))
    }
  }

  found
}

fn line_problems(lines: [Line]) -> List<Problem> {
  if not (1 <= lines.size <= max_lines) {
    return [problem("lines", "Enter from one to six lines of swell and wind.")]
  }

  var found = List<Problem>()
  for i, line in lines {
    field = "lines[{i}].from"
    if i == 0 and line.from != first_hour {
      found.push(problem(field, "The first line has to be from 5 am."))
    } else if line.from >= end_hour {
      found.push(problem(field, "No line can be from after 6 pm."))
    } else if i > 0 and line.from <= lines[i - 1].from {
      found.push(problem(field, "This has to be later than the line above."))
    }
  }

  found
}

fn problem(field: Str, message: Str) -> Problem { Problem { field, message } }
