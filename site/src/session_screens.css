.session-form { display: grid; gap: 1.25rem; width: 100%; max-width: 42rem; margin-inline: auto }
.from-sheet, .difference, .may-be-out { margin: 0 }
.from-sheet:empty, .difference:empty { display: none }

/* The buttons that offer an earlier draft. */
form > :global(:not(footer) button + button) { margin-inline-start: .5rem }
