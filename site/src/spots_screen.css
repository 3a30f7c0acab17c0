.spots { display: grid; gap: 1rem; grid-template-columns: repeat(auto-fill, minmax(min(17rem, 100%), 1fr)) }
details .spots { margin-top: 1rem }

article { position: relative; display: flex; flex-direction: column; align-items: start; gap: .5rem }
article:hover { border-color: var(--primary) }
.locked { border-style: dashed; background: none; box-shadow: none }

h2 { margin: 0; font-size: 1.25rem; overflow-wrap: anywhere }
h2 a { color: inherit; text-decoration: none }
h2 a::after { content: ""; position: absolute; inset: 0 }

p { margin: 0 }
.description { flex: 1; overflow-wrap: anywhere }
.tally strong { font-size: 1.15rem }
.tally :global(svg) { margin-inline-end: .3rem; color: var(--star); fill: currentColor }
