import random { Rng }
import ../share/day_sheets { Entries, Line, Water }
import ./testing/plain_windows { plain_windows }
import ./testing/samples { any_sheet, in_words, line, turn, usual_sheet }

test "a window ends when the tide or the line changes" {
  expect in_words(of_day(usual_sheet())) == [
    "5-9 1.5 west low",
    "9-11 1.5 west mid",
    "11-15 1.8 north_east high",
    "15-17 1.8 north_east mid",
    "17-19 1.8 north_east low",
  ]
}

test "two hours from a turn is near it, and the earlier of two turns wins a tie" {
  calm: List<Line> = [line(5, 1, :calm)]
  lines = each(calm, calm + [line(8, 1, :calm)])
  expect in_words(of_day(Entries { turns: [turn(:low, "07:00"), turn(:high, "11:00")], lines }))
    == ["5-10 1.0 calm low", "10-14 1.0 calm high", "14-19 1.0 calm mid"]
  expect in_words(of_day(Entries { turns: [turn(:low, "07:00"), turn(:high, "10:59")], lines }))
    == ["5-9 1.0 calm low", "9-13 1.0 calm high", "13-19 1.0 calm mid"]
}

test "a turn outside the planned hours counts, and so does a line for the last of them" {
  lines: List<Line> = [line(5, 0, :calm), line(18, 20, :south)]
  expect in_words(of_day(Entries { turns: [turn(:high, "03:00"), turn(:low, "20:00")], lines }))
    == ["5-6 0.0 calm high", "6-18 0.0 calm mid", "18-19 20.0 south low"]
  expect in_words(of_day(Entries { turns: [turn(:high, each("00:00", "23:59"))], lines }))
    == ["5-18 0.0 calm mid", "18-19 20.0 south mid"]
}

test "the windows agree with a plain version" (seed: u32) {
  var rng = random.new(seed)
  sheet = any_sheet(edit rng)
  expect of_day(sheet) == plain_windows(sheet)
}
