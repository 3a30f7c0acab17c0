.session-form { display: grid; gap: 1.25rem; width: 100%; max-width: 42rem; margin-inline: auto }

/* The buttons that offer an earlier draft. */
.session-form :global(form > :not(footer) button + button) { margin-inline-start: .5rem }
