fieldset { display: block; border: 0; padding: 0; margin: 0; min-width: 0 }
legend { padding: 0; margin-bottom: .4rem; font-size: inherit; font-weight: 500 }

/* Each radio button covers its label unseen, so it still takes clicks and keys. */
label { position: relative; cursor: pointer; border-radius: var(--radius) }
label input { position: absolute; inset: 0; width: 100%; height: 100%; margin: 0; opacity: 0; cursor: inherit }
label:has(:focus-visible) { outline: 2px solid var(--ring); outline-offset: 2px }

.choice {
  display: flex;
  align-items: center;
  justify-content: center;
  gap: .3rem;
  min-height: 2.75rem;
  border: 1px solid var(--border);
  background: var(--card);
  font-weight: 500;
}
.choice:hover { border-color: var(--primary) }

.compass {
  display: grid;
  gap: .35rem;
  grid-template:
    "north_west north north_east"
    "west calm east"
    "south_west south south_east" / 1fr 1fr 1fr;
}

/* Each tide's button is filled with water to its level. */
.tides { display: grid; gap: .35rem; grid-template-columns: 1fr 1fr 1fr }
.tides .choice { background: linear-gradient(to top, var(--shallows) var(--level), var(--card) 0) }
.low { --level: 18% }
.mid { --level: 50% }
.high { --level: 85% }

.compass .choice:has(:checked), .tides .choice:has(:checked) {
  border-color: var(--primary);
  background: var(--primary);
  color: var(--primary-foreground);
}

.rating { display: flex; align-items: center }
.rating label { display: block; padding: .3rem; color: var(--muted-foreground) }
.rating :global(svg) { display: block; width: 2rem; height: 2rem; stroke-width: 1.25 }
.rating .lit { color: var(--star) }
.rating .lit :global(svg) { fill: currentColor }
.rating strong { margin-inline-start: .75rem }
