// Several ratings taken together.
import ./conditions { Metres, Rating, wide_gap }

pub const sessions_per_forecast = 3

pub type Average = Decimal(1)

// The total is kept, and not the average, so that scores can be compared with no rounding.
pub data Score { stars: Int, count: Int }

pub fn Score.of(ratings: [Rating]) -> Score {
  Score { stars: ratings.sum(rating => Int(rating)), count: ratings.size }
}

// Rounds to a tenth of a star, with halves going up. It's none if there are no ratings.
pub fn Score.average(self) -> Average? {
  if @count <= 0 { return none }
  Average.units((@stars * 20 + @count) / (@count * 2))
}

pub fn Score.nearest_rating(self) -> Rating? { Rating.of(((try @average()).units + 5) / 10) }

// Whether a forecast is sound, if its sessions are up to `widest_gap` from the swell that it's for.
pub fn Score.is_sound(self, widest_gap: Metres) -> Bool {
  @count == sessions_per_forecast and widest_gap < wide_gap
}

expect Score.of([]).average() is none
expect Score.of([4, 4, 5]).average() == 4.3
expect Score.of([4, 5, 5]).average() == 4.7
expect Score.of([4, 4, 4, 5]).average() == 4.3
expect Score.of([3, 4]).nearest_rating() == 4 and Score.of([3, 3, 4]).nearest_rating() == 3
