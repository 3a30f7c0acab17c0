// Values for tests to use, none of which needs a server.
import random { Rng }
import time { Date, Hour, TimeOfDay }
import unicode
import ../../share/conditions { Conditions, Rating, Swell, Tide, Wind }
import ../../share/day_sheets { DaySheet, Entries, Line, Turn, Water, Window }
import ../state { SessionDetails }

pub fn day(text: Str) -> Date { Date.parse(text) else panic("that isn't a date") }

// A scene starts just after 8 pm on 1 March 2027, by the club's clock.
pub fn surf(
  spot_id: Str,
  date: Str = "2027-03-01",
  at: Str = "06:00",
  swell: Swell = 1.5,
  wind: Wind = :west,
  tide: Tide = :mid,
  rating: Rating = 4,
  note: Str = "",
) -> SessionDetails {
  SessionDetails {
    spot_id,
    date: day(date),
    time: TimeOfDay.parse(at) else panic("that isn't a time"),
    conditions: Conditions { swell, wind, tide },
    rating,
    note,
  }
}

// ## Day sheets

pub fn turn(tide: Water, at: Str) -> Turn {
  Turn { tide, time: TimeOfDay.parse(at) else panic("that isn't a time") }
}

pub fn line(from: Hour, swell: Swell, wind: Wind) -> Line { Line { from, swell, wind } }

// The wind swings from the west at 11 am.
pub fn usual_sheet() -> DaySheet {
  Entries {
    turns: [turn(:low, "06:10"), turn(:high, "12:20"), turn(:low, "18:40")],
    lines: [line(5, 1.5, :west), line(11, 1.8, :north_east)],
  }
}

pub fn with_first_swell(swell: Swell) -> Entries {
  var entries: Entries = usual_sheet()
  entries.lines[0].swell = swell
  entries
}

pub fn southerly_all_day() -> DaySheet { Entries { ..usual_sheet(), lines: [line(5, 2, :south)] } }

// Turns are often on the hour, so that they tie, and lines often repeat.
pub fn any_sheet(edit rng: Rng) -> DaySheet {
  (swells, winds): (List<Swell>, List<Wind>) = ([0.5, 1.5, 1.5, 2.3], [:west, :west, :west, :calm])
  var sheet = Entries { turns: [], lines: [] }, minute = 0, hour = 5, is_high = rng.below(2) == 0
  for _ in 0..=rng.below(4) {
    minute += 60 * (1 + rng.below(5)) + [0, 0, 0, 1, -1, 30][rng.below(6)]
    at = TimeOfDay.of(minute / 60, minute % 60, 0) else never
    sheet.turns.push(Turn { time: at, tide: if is_high { :high } else { :low } })
    is_high = not is_high
  }

  for _ in 0..=rng.below(6) {
    if hour > 18 { break }
    sheet.lines.push(line(hour, swells[rng.below(4)], winds[rng.below(4)]))
    hour += 1 + rng.below(5)
  }

  sheet
}

pub fn in_words(windows: [Window]) -> List<Text> {
  windows.map(it => {
    Conditions { swell, wind, tide } = it.conditions
    "{it.from}-{it.until} {swell} {wind.name} {tide.name}"
  })
}

// ## Names

// Spaces of each kind, and characters that draw nothing.
pub const blanks: List<Text> = [
  " ",
  "\t",
  "\n",
  "\u{0}",
  "\u{a0}",
  "\u{ad}",
  "\u{2009}",
  "\u{200b}",
  "\u{200e}",
  "\u{202f}",
  "\u{2028}",
  "\u{2060}",
  "\u{3000}",
  "\u{3164}",
  "\u{feff}",
  "\u{2800}",
  "\u{fff9}",
  "\u{fffc}",
  "\u{1d159}",
]

// Writes the same name another way.
pub fn respell(name: Str, seed: u32) -> Text {
  var rng = random.new(seed), written = ""
  for c in name.chars {
    if rng.below(3) == 0 { written.add(blanks[rng.below(blanks.size)]) }
    if c != ' ' {
      written.push_char(if rng.below(2) == 0 { unicode.upper_char(c) } else { c })
    }
  }

  written
}
