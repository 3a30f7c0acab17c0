// The club's breaks.
import ../../src/spots
import ./layout { Shell }

view SpotsScreen() at "/breaks" in Shell {
  live all_spots = await Server.spots.list()

  <title>"Breaks"</title>
  <h1>"Breaks"</h1>
  if @all_spots.is_empty() {
    <p class="empty">"The captain hasn't added any breaks yet."</p>
  }
  for spot in @all_spots {
    <article class="card">
      <h2>{spot.details.name}</h2>
      <p class="muted">{spot.details.description}</p>
    </article>
  }
}
