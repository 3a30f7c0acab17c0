// The controls for a wind, a tide and a rating. Each is a group of radio buttons.
import editing { Draft }
import icons { Icon }
import ../../share/conditions { Rating, Tide, Wind }
import ./marks { WindArrow }

pub view WindPicker(edit chosen: Draft<Wind>) {
  <fieldset>
    <legend>"Wind from"</legend>
    <div class="compass">
      for wind in Wind.all {
        <label class="choice" style.grid-area={wind.name}>
          <input type="radio" value={wind.name} aria-label={wind.label} checked={edit @chosen}/>
          <WindArrow wind={wind}/>
          {wind.short}
        </label>
      }
    </div>
  </fieldset>
}

pub view TidePicker(edit chosen: Draft<Tide>) {
  <fieldset>
    <legend>"Tide"</legend>
    <div class="tides">
      for tide in Tide.all {
        <label class="choice {tide.name}">
          <input
            type="radio"
            value={tide.name}
            aria-label="{tide.label} tide"
            checked={edit @chosen}
          />
          {tide.label}
        </label>
      }
    </div>
  </fieldset>
}

pub view RatingPicker(edit chosen: Draft<Rating>) {
  <fieldset>
    <legend>"How was it?"</legend>
    <div class="rating">
      for stars in 1..=5 {
        <label class.lit={stars <= (@chosen.value() else 0)}>
          <input
            type="radio"
            value="{stars}"
            aria-label={stars.with_noun("star", "stars")}
            checked={edit @chosen}
          />
          <Icon name={icons.star}/>
        </label>
      }
      if @chosen.value() is some(rating) { <strong>{conditions.verdict(rating)}</strong> }
    </div>
  </fieldset>
}
