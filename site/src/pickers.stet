// The controls for a wind, a tide and a rating. Each is a group of radio buttons, whose
// shared `name` keeps the arrow keys inside it.
import editing { Draft }
import icons { Icon }
import ../../share/conditions { Rating, Tide, Wind }
import ./marks { WindArrow }

// Holds a WindChoice for each wind.
pub view Compass(children: view()) {
  <fieldset><legend>"Wind from"</legend><div class="compass">children()</div></fieldset>
}

pub view WindChoice(wind: Wind, ...input) {
  <label class="choice" style.grid-area={wind.name}>
    <input type="radio" name="wind" value={wind.name} aria-label={wind.label} .../>
    <WindArrow wind={wind}/>
    {wind.short}
  </label>
}

// Holds a TideChoice for each tide.
pub view Tides(children: view()) {
  <fieldset><legend>"Tide"</legend><div class="tides">children()</div></fieldset>
}

pub view TideChoice(tide: Tide, ...input) {
  <label class="choice {tide.name}">
    <input type="radio" name="tide" value={tide.name} aria-label="{tide.label} tide" .../>
    {tide.label}
  </label>
}

pub view RatingPicker(edit chosen: Draft<Rating>) {
  <fieldset>
    <legend>"How was it?"</legend>
    <div class="rating">
      for stars in 1..=5 {
        <label class.lit={stars <= (@chosen.value() else 0)}>
          <input
            type="radio"
            name="rating"
            value="{stars}"
            aria-label={stars.with_noun("star", "stars")}
            checked={edit @chosen}
          />
          <Icon name={icons.star}/>
        </label>
      }
      if @chosen.value() is some(rating) { <strong>{conditions.verdict(rating)}</strong> }
    </div>
  </fieldset>
}
