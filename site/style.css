@import "stet/look";

@palette { color: #0b6e8a; gray: warm }

:root {
  --font-size: 15px;
  --radius: .65rem;
  --star: light-dark(#d98200, #ffb938);
  --deep-water: linear-gradient(110deg, #073b52, #0b7285);
  --shallows: color-mix(in oklab, #1591a5 16%, var(--card));
  --background: light-dark(#fcf9f3, #12100e);
}

hgroup, dialog.confirm p { overflow-wrap: anywhere }
main section { border-top-color: var(--shallows) }

/* The better the rating, the deeper the water. */
.heat-0 { color: var(--muted-foreground) }
.heat-1 { --depth: 8% }
.heat-2 { --depth: 18% }
.heat-3 { --depth: 38% }
.heat-4 { --depth: 88%; color: var(--primary-foreground) }
.heat-5 { --depth: 100%; color: var(--primary-foreground) }

.welcome {
  display: grid;
  gap: 1.5rem;
  grid-template-columns: minmax(0, 36rem) 22rem;
  place-content: center;
  min-height: 100dvh;
  padding: 1rem;
}
.welcome h1 { font-size: 2.5rem }

@media (max-width: 48rem) {
  .welcome { grid-template-columns: minmax(0, 24rem) }
  .welcome h1 { font-size: 1.9rem }
}

.sign-in { width: 100%; max-width: 24rem; margin-inline: auto }
.signed-out { visibility: hidden }
.sign-in-again { width: 26rem; border: 0; background: none; box-shadow: none }
.sign-in-again[open] { display: grid; gap: 1rem }
.sign-in-again > .row { order: -1 }
.sign-in-again::backdrop { background: var(--background) }
