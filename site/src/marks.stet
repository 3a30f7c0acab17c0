// Small drawings that stand for a wind or a rating.
import icons { Icon }
import ../../share/conditions { Rating, Wind }

// The arrow points the way that the wind is going, as on a weather map.
pub view WindArrow(wind: Wind) {
  if wind.bearing is some(bearing) {
    <span class="wind-arrow" style.rotate="{bearing}deg"><Icon name={icons.arrow_down}/></span>
  }
}

pub view Stars(rating: Rating) {
  <span class="stars" role="img" aria-label={rating.with_noun("star", "stars")}>
    for star in 1..=5 {
      <span class.lit={star <= rating}><Icon name={icons.star}/></span>
    }
  </span>
}
