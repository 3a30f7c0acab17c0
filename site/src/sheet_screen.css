.sheet { display: grid; gap: 1.25rem; grid-template-columns: minmax(0, 1fr); width: 100%; max-width: 42rem; margin-inline: auto }

fieldset { display: grid; gap: .75rem; min-width: 0; margin: 0; padding: 0; border: 0 }
legend { padding: 0; font-size: 1.1rem; font-weight: 600 }
fieldset > button { justify-self: start }

.entry { display: grid; gap: .5rem; align-items: start }
.turn { grid-template-columns: repeat(2, minmax(0, 1fr)) auto }
.line { grid-template-columns: repeat(3, minmax(0, 1fr)) auto }
.entry :global(:is(input, select)) { width: 100%; min-width: 0 }

/* This is level with the fields, below their labels. */
.entry > button { margin-top: 1.6rem }
