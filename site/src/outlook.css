ol, ul { margin: 0; padding: 0; list-style: none }
p, h3 { margin: 0 }
h2 { font-size: 1.35rem }
.ranking { display: grid; gap: 1rem }
.ranking:empty { display: none }

.forecast { display: block; padding: 0; overflow: hidden }
.forecast > header { display: flex; margin: 0; align-items: center; gap: .75rem; padding: .85rem 1.1rem; background: var(--shallows) }
.forecast:first-child > header { background: var(--deep-water); color: white; --star: #ffc95c }
.forecast h3 { flex: 1; min-width: 0; font-size: 1.25rem; overflow-wrap: anywhere }
.forecast h3 a { color: inherit; text-decoration: none }
.forecast h3 a:hover { text-decoration: underline }

.rank {
  display: grid;
  flex: none;
  place-items: center;
  width: 1.75rem;
  height: 1.75rem;
  border: 1.5px solid;
  border-radius: 50%;
  font-weight: 600;
}

.score { display: flex; align-items: center; gap: .3rem; white-space: nowrap }
.score strong { margin-inline-start: .3rem; font-size: 1.6rem; line-height: 1 }
.score :global(svg) { width: 1.25rem; height: 1.25rem; color: var(--star); fill: currentColor }

.evidence li {
  display: grid;
  grid-template-columns: 5.75rem minmax(0, 1fr) auto;
  gap: .75rem;
  align-items: center;
  margin: 0 1.1rem;
  padding-block: .6rem;
  border-bottom: 1px solid var(--border);
}
.swell { display: grid }
.swell small, .note { color: var(--muted-foreground) }
.story { overflow-wrap: anywhere }

.forecast > footer { display: flex; flex-wrap: wrap; justify-content: start; align-items: center; gap: .4rem; margin: 0; padding: .65rem 1.1rem }
.forecast > footer a { margin-inline-start: auto }

.aside-title { margin-block: .5rem; color: var(--muted-foreground); font: inherit; font-weight: 500 }
.row .button { max-width: 100%; height: auto; white-space: normal; overflow-wrap: anywhere }

/* On a phone, who it was and what they said go under the swell and the stars. */
@media (max-width: 34rem) {
  .evidence li { grid-template-columns: 1fr auto; row-gap: .1rem }
  .swell { display: flex; align-items: baseline; gap: .5rem }
  .story { grid-area: 2 / 1 / auto / -1 }
}
