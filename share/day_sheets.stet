// What a day's tide, swell and wind will do, as one member enters it for the whole club.
import time { Date, Hour, TimeOfDay }
import ./conditions { Conditions, Swell, Wind }

// A plan covers the hours from the first of these until the second.
pub const first_hour = 5
pub const end_hour = 19

pub const max_turns = 4
pub const max_lines = 6
pub const days_ahead = 6

// Whether the sheet for `date` may be entered, corrected or removed.
pub fn is_in_coming_week(date: Date, today: Date) -> Bool {
  claim result == (today.day_number() <= date.day_number() < today.day_number() + 7)

  0 <= time.days_between(today, date) <= days_ahead
}

pub type Water = low | high

// The time is by the club's clock.
pub data Turn { time: TimeOfDay, tide: Water }

// It lasts until the next line's hour.
pub data Line { from: Hour, swell: Swell, wind: Wind }

// A sheet as it was entered, which may break the rules.
pub data Entries { turns: List<Turn>, lines: List<Line> }

pub type DaySheet = Entries where is_well_formed(it)

pub fn is_well_formed(sheet: Entries) -> Bool {
  Entries { turns, lines } = sheet
  turns_follow = every i in 1..turns.size {
    turns[i - 1].time < turns[i].time and turns[i - 1].tide != turns[i].tide
  }

  lines_follow = every i in 1..lines.size { lines[i - 1].from < lines[i].from }
  1 <= turns.size <= max_turns
    and turns_follow
    and 1 <= lines.size <= max_lines
    and lines_follow
    and lines[0].from == first_hour
    and lines.all(line => line.from < end_hour)
}

// Says which save of a day's sheet is on a member's screen. With no sheet, `revision` is none, and
// `removals` tells one such time from another.
pub data Version { date: Date, revision: Text?, removals: Int }

pub fn Version.has_sheet(self) -> Bool { @revision is not none }

// A run of hours that have the same conditions. It ends as the hour `until` begins.
pub data Window { key from: Hour, until: Hour, conditions: Conditions }

pub fn Window.holds(self, hour: Int) -> Bool { @from <= hour < @until }
