@import "stet/look";

@palette { color: #0b6e8a }

:root {
  --radius: .65rem;
  --star: light-dark(#d98200, #ffb938);
  --deep-water: linear-gradient(110deg, #073b52, #0b7285);
  --shallows: color-mix(in oklab, var(--primary) 14%, var(--card));
}

.sign-in { width: 100%; max-width: 24rem; margin-inline: auto }
.signed-out { visibility: hidden }
.sign-in-again { width: 26rem; border: 0; background: none; box-shadow: none }
.sign-in-again[open] { display: grid; gap: 1rem }
.sign-in-again > .row { order: -1 }
.sign-in-again::backdrop { background: var(--background) }
fieldset[name=code] { display: contents }
