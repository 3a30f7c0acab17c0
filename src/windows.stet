// Cutting a day into windows, by its sheet.
import time { Hour }
import ../share/conditions { Conditions, Tide }
import ../share/day_sheets { DaySheet, Turn, Window, end_hour, first_hour }

const ms_per_hour = 3_600_000

// The tide counts as high or low for this long on each side of a turn.
const hours_near_turn = 2

fn ms_away(turn: Turn, hour: Int) -> Int {
  (turn.time.ms_since_midnight() - hour * ms_per_hour).abs()
}

fn tide_at(sheet: DaySheet, hour: Hour) -> Tide {
  claim (result is :mid) == sheet.turns.all(turn => ms_away(turn, hour) > 7_200_000)

  // Otherwise it's the nearest turn's, or the earlier of two that are equally near.
  claim result is :mid or any turn in sheet.turns {
    (result is :high) == (turn.tide is :high) and every other in sheet.turns {
      ms_away(turn, hour) < ms_away(other, hour)
        or (ms_away(turn, hour) == ms_away(other, hour) and turn.time <= other.time)
    }
  }

  nearest = sheet.turns.min_by(turn => (ms_away(turn, hour), turn.time.ms_since_midnight()))
    else panic("a sheet has a turn")
  if ms_away(nearest, hour) > hours_near_turn * ms_per_hour { return :mid }
  if nearest.tide is :high { :high } else { :low }
}

pub fn conditions_at(sheet: DaySheet, hour: Hour) -> Conditions {
  require hour >= first_hour
  claim result.tide == tide_at(sheet, hour)

  // The swell and the wind are those of the latest line that has begun.
  claim any line in sheet.lines {
    (line.swell, line.wind) == (result.swell, result.wind)
      and line.from <= hour
      and every other in sheet.lines { not (line.from < other.from <= hour) }
  }

  line = sheet.lines.last_where(it => it.from <= hour) else panic("a line is from the first hour")
  Conditions { swell: line.swell, wind: line.wind, tide: tide_at(sheet, hour) }
}

// It's within the planned hours, and each of its hours has its conditions.
pub spec fn is_steady(sheet: DaySheet, window: Window) -> Bool {
  5 <= window.from < window.until <= 19 and every hour: Hour {
    if window.holds(hour) { window.conditions == conditions_at(sheet, hour) }
  }
}

// Returns the whole day's windows, in order.
pub fn of_day(sheet: DaySheet) -> List<Window> {
  // Each hour from 5 am to 7 pm is in exactly one window, which has that hour's conditions.
  claim every hour: Hour {
    result.count(it => it.holds(hour)) == if 5 <= hour < 19 { 1 } else { 0 }
  }

  claim every window in result { is_steady(sheet, window) }

  // A window only ends where the conditions change.
  claim every i in 1..result.size {
    result[i - 1].until == result[i].from and result[i - 1].conditions != result[i].conditions
  }

  var windows = List<Window>(), from: Hour = first_hour
  for until in first_hour + 1..=end_hour {
    invariant first_hour <= from < until and (until <= end_hour or from == end_hour)
    invariant every hour: Hour {
      windows.count(it => it.holds(hour)) == if 5 <= hour < from { 1 } else { 0 }
    }

    invariant every window in windows { is_steady(sheet, window) }
    invariant every hour: Hour {
      if from <= hour < until { conditions_at(sheet, hour) == conditions_at(sheet, from) }
    }

    invariant every i in 1..windows.size {
      windows[i - 1].until == windows[i].from and windows[i - 1].conditions != windows[i].conditions
    }

    invariant if windows.last() is some(last) {
      last.until == from and (from == end_hour or last.conditions != conditions_at(sheet, from))
    }

    conditions = conditions_at(sheet, from)
    if until == end_hour or conditions_at(sheet, until) != conditions {
      windows.push(Window { from, until, conditions })
      from = until
    }
  }

  windows
}
