// A plain version of src/windows.stet.
import ../../share/conditions { Conditions, Tide }
import ../../share/day_sheets { Entries, Window }

// This follows NOTES.md, and calls none of the server's functions.
pub fn plain_windows(sheet: Entries) -> List<Window> {
  var windows = List<Window>()
  for hour in 5..=18 {
    var tide = Tide.mid, nearest = 121
    for one in sheet.turns {
      minutes = (one.time.hour * 60 + one.time.minute - hour * 60).abs()
      if minutes < nearest {
        (tide, nearest) = (Tide.from_name(one.tide.name) else never, minutes)
      }
    }

    current = sheet.lines[sheet.lines.count(it => it.from <= hour) - 1]
    conditions = Conditions { swell: current.swell, wind: current.wind, tide }
    if windows.last()?.conditions == conditions {
      windows[windows.size - 1].until += 1
    } else {
      windows.push(Window { from: hour, until: hour + 1, conditions })
    }
  }

  windows
}
