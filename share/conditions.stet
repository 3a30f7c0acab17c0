// What the sea and the wind are doing, and what a surfer made of it.

pub type Metres = Decimal(1)

// The open-water height, as a marine forecast gives it, so that one figure serves every break.
pub type Swell = Metres where 0 <= it <= 20, "Enter the swell in metres, from 0 to 20."

// A session this far from a forecast's swell is a poor guide to it.
pub const wide_gap: Metres = 1

// Where the wind blows from. `bearing` is in degrees from north.
pub table Wind | short: Str | label: Str       | bearing: Int? {
  north        | "N"        | "Northerly"      | 0
  north_east   | "NE"       | "North-easterly" | 45
  east         | "E"        | "Easterly"       | 90
  south_east   | "SE"       | "South-easterly" | 135
  south        | "S"        | "Southerly"      | 180
  south_west   | "SW"       | "South-westerly" | 225
  west         | "W"        | "Westerly"       | 270
  north_west   | "NW"       | "North-westerly" | 315
  calm         | "Calm"     | "No wind"        | none
}

expect Wind.all.filter_map(wind => wind.bearing) == [0, 45, 90, 135, 180, 225, 270, 315]

pub table Tide | label: Str {
  low          | "Low"
  mid          | "Mid"
  high         | "High"
}

pub data Conditions { swell: Swell, wind: Wind, tide: Tide }

pub type Rating = Int where 1 <= it <= 5, "Give it from one to five stars."

// What each rating means, so that members rate alike.
pub table verdict(rating: Rating) -> Str {
  1 => "Dud"
  2 => "Scrappy"
  3 => "Fun"
  4 => "Really good"
  5 => "Firing"
}
