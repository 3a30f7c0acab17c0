import random { Rng }
import time { TimeOfDay }
import ../share/conditions { Swell, Wind }
import ../share/day_sheets { Entries, Line, Water }

pub fn turn(tide: Water, at: Str) -> Turn {
  Turn { tide, time: TimeOfDay.parse(at) else panic("that isn't a time") }
}

pub fn line(from: Hour, swell: Swell, wind: Wind) -> Line { Line { from, swell, wind } }

// The wind swings from the west at 11 am.
pub fn usual_sheet() -> DaySheet {
  Entries {
    turns: [turn(:low, "06:10"), turn(:high, "12:20"), turn(:low, "18:40")],
    lines: [line(5, 1.5, :west), line(11, 1.8, :north_east)],
  }
}

pub fn in_words(windows: [Window]) -> List<Text> {
  windows.map(it => {
    Conditions { swell, wind, tide } = it.conditions
    "{it.from}-{it.until} {swell} {wind.name} {tide.name}"
  })
}

test "a window ends when the tide or the line changes" {
  expect in_words(of_day(usual_sheet())) == [
    "5-9 1.5 west low",
    "9-11 1.5 west mid",
    "11-15 1.8 north_east high",
    "15-17 1.8 north_east mid",
    "17-19 1.8 north_east low",
  ]
}

test "two hours from a turn is near it, and the earlier of two turns wins a tie" {
  calm: List<Line> = [line(5, 1, :calm)]
  lines = each(calm, calm + [line(8, 1, :calm)])
  expect in_words(of_day(Entries { turns: [turn(:low, "07:00"), turn(:high, "11:00")], lines }))
    == ["5-10 1.0 calm low", "10-14 1.0 calm high", "14-19 1.0 calm mid"]
  expect in_words(of_day(Entries { turns: [turn(:low, "07:00"), turn(:high, "10:59")], lines }))
    == ["5-9 1.0 calm low", "9-13 1.0 calm high", "13-19 1.0 calm mid"]
}

test "a turn outside the planned hours counts, and so does a line for the last of them" {
  lines: List<Line> = [line(5, 0, :calm), line(18, 20, :south)]
  expect in_words(of_day(Entries { turns: [turn(:high, "03:00"), turn(:low, "20:00")], lines }))
    == ["5-6 0.0 calm high", "6-18 0.0 calm mid", "18-19 20.0 south low"]
  expect in_words(of_day(Entries { turns: [turn(:high, each("00:00", "23:59"))], lines }))
    == ["5-18 0.0 calm mid", "18-19 20.0 south mid"]
}

// Turns are often on the hour, so that they tie, and lines often repeat.
pub fn any_sheet(edit rng: Rng) -> DaySheet {
  (swells, winds): (List<Swell>, List<Wind>) = ([0.5, 1.5, 1.5, 2.3], [:west, :west, :west, :calm])
  var sheet = Entries { turns: [], lines: [] }, minute = 0, hour = 5, is_high = rng.below(2) == 0
  for _ in 0..=rng.below(4) {
    minute += 60 * (1 + rng.below(5)) + [0, 0, 0, 1, -1, 30][rng.below(6)]
    at = TimeOfDay.of(minute / 60, minute % 60, 0) else never
    sheet.turns.push(Turn { time: at, tide: if is_high { :high } else { :low } })
    is_high = not is_high
  }

  for _ in 0..=rng.below(6) {
    if hour > 18 { break }
    sheet.lines.push(line(hour, swells[rng.below(4)], winds[rng.below(4)]))
    hour += 1 + rng.below(5)
  }

  sheet
}

// This follows NOTES.md, and calls none of the server's functions.
pub fn plain_windows(sheet: Entries) -> List<Window> {
  var windows = List<Window>()
  for hour in 5..=18 {
    var tide = Tide.mid, nearest = 121
    for one in sheet.turns {
      minutes = (one.time.hour * 60 + one.time.minute - hour * 60).abs()
      if minutes < nearest {
        (tide, nearest) = (Tide.from_name(one.tide.name) else never, minutes)
      }
    }

    current = sheet.lines[sheet.lines.count(it => it.from <= hour) - 1]
    conditions = Conditions { swell: current.swell, wind: current.wind, tide }
    if windows.last()?.conditions == conditions {
      windows[windows.size - 1].until += 1
    } else {
      windows.push(Window { from: hour, until: hour + 1, conditions })
    }
  }

  windows
}

test "the windows agree with a plain version" (seed: u32) {
  var rng = random.new(seed)
  sheet = any_sheet(edit rng)
  expect of_day(sheet) == plain_windows(sheet)
}
