ol { margin: 0; padding: 0; list-style: none }
li { margin: 0 }

.days { display: flex; gap: 0; max-width: 34rem }
.days :global([role=tab]) { flex: 1; flex-direction: column; gap: 0; min-width: 0; height: auto; padding: .35rem 0 }

.picks { display: grid; gap: .6rem; grid-template-columns: repeat(auto-fit, minmax(min(100%, 18rem), 1fr)) }
.pick {
  display: grid;
  grid-template-columns: minmax(0, 1fr) auto;
  gap: 0 .75rem;
  align-content: start;
  height: auto;
  padding: .7rem 1.1rem;
  border-radius: var(--radius);
  background: var(--shallows);
  text-align: start;
  white-space: normal;
}
.best-bet { background: var(--deep-water); color: white; --star: #ffc95c }
.pick > * { grid-column: 1; justify-self: start }
.title { font-size: .85rem; font-weight: 600 }
.name { font-size: 1.25rem; overflow-wrap: anywhere }
.pick .stars { display: flex; grid-area: 1 / 2 / 4; align-items: center; align-self: center; gap: .3rem; font-size: 1.6rem }
.stars :global(svg) { width: 1.25rem; height: 1.25rem; color: var(--star); fill: currentColor }

.so-far { display: grid; gap: .5rem }
.so-far p { margin: 0 }

.plan { display: grid; gap: .75rem }
.line { display: grid; grid-template-columns: 12rem minmax(0, 1fr); gap: .25rem 1rem; align-items: center }
.line h2 { margin: 0; font-size: 1rem; overflow-wrap: anywhere }
.line h2 a { color: inherit; text-decoration: none }
.line h2 a:hover { text-decoration: underline }

/* Every line wraps at the same window, and each cell has its own hours, so nothing scrolls. */
.cells { display: grid; gap: .2rem; grid-template-columns: repeat(auto-fit, minmax(3.75rem, 1fr)) }
.cell { display: grid; gap: 0; justify-items: center; justify-content: normal; width: 100%; height: auto; padding: .3rem 0; border-radius: .4rem; white-space: nowrap }
.cell small { color: inherit; font-size: .68rem }
.cell strong { font-size: 1.1rem }
button.cell { background: color-mix(in oklab, var(--primary) var(--depth), transparent) }
span.cell, .windows .cell { box-shadow: inset 0 0 0 1px var(--border) }
.windows .cell { background: var(--card); font-size: .8rem }
.windows strong { font-size: .95rem }

/* A forecast that isn't sound has a broken edge, as well as its question mark. */
.rough { position: relative }
.rough::after { content: ""; position: absolute; inset: 1px; border: 1.5px dashed; border-radius: .3rem }
.legend { margin: 0; color: var(--muted-foreground); font-size: .8rem; line-height: 1.25 }
.legend b { color: var(--foreground) }

.chosen { width: 36rem }

@media (max-width: 44rem) {
  h1 { font-size: 1.2rem }
  .days { margin-block: -1rem -.75rem }
  .line { grid-template-columns: minmax(0, 1fr) }
}
