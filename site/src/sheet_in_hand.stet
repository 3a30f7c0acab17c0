// Which sheet a member is editing, while others may be saving or removing that same day's.
import calls { CallError }
import ../../share/day_sheets { Entries, Version }
import ../../src/sheets { ShownSheet }

// It starts as `latest`, the sheet as it's now saved. Its two parts then fall behind differently.
pub helper sheet_in_hand(latest: ShownSheet, is_dirty: Bool) {
  // This stays until the member is told of someone else's save. The server refuses an old version,
  // and that's how they're told.
  pub var version: Version = latest.version

  // These keep up until the member has begun, and then also stay until they're told. Otherwise the
  // form might stop them a second time, or merge their typing away. With no sheet, they're none.
  pub var entries: Entries? = entries_of(latest)
  var has_begun = false

  // Stet has no one sign that a member has begun. Typing what's already there is an input that
  // leaves the form clean, and a new row or typing that's put back makes it dirty with no input. So
  // the form calls this at each input, and the task below calls it once the form is dirty.
  pub fn begin() { @has_begun = true }

  task follow_until_begun {
    run while not @has_begun
    restart on latest, is_dirty

    if is_dirty { begin() } else { @entries = entries_of(latest) }
  }

  // If the refusal tells the member of someone else's save, their next press can go ahead.
  pub fn catch_up(refusal: CallError) {
    if refusal.code != "changed_elsewhere" { return }
    told = await Server.sheets.on_day(@version.date)  // `latest` may lag after an outage.
    (@version, @entries) = (told.version, entries_of(told))
  }
}

fn entries_of(sheet: ShownSheet) -> Entries? {
  if sheet.version.has_sheet() { sheet.entries } else { none }
}
