.latest { display: block; margin: 0; padding-block: .25rem; list-style: none }

li { display: grid; grid-template-columns: minmax(0, 1fr) auto; gap: .15rem .75rem; align-items: center; margin: 0; padding-block: .75rem }
li + li { border-top: 1px solid var(--border) }
li > :is(small, p, button) { grid-column: 1 / -1; justify-self: start; margin: 0; overflow-wrap: anywhere }
li > button { margin-top: .35rem }

li a { color: inherit; font-weight: 600; text-decoration: none; overflow-wrap: anywhere }
li a:hover { text-decoration: underline }
