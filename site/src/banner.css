.banner {
  position: relative;
  overflow: hidden;
  padding: 2rem 2rem 6rem;
  border-radius: calc(var(--radius) * 1.5);
  background: var(--deep-water);
  color: white;
}

.words { position: relative; display: grid; gap: .6rem; max-width: 28rem }
.words :global(:is(h1, h2, p)) { margin: 0; color: inherit }
.words :global(h2) { font-size: 1.6rem }

.sun { position: absolute; right: 12%; bottom: 1.6rem; width: 4.75rem; height: 4.75rem; border-radius: 50%; background: #ffc95c }
svg { position: absolute; inset: auto 0 -1px; width: 100%; height: 5rem }
.far { fill: #1591a5 }
.middle { fill: #55bcc4 }
.near { fill: #c6ebe7 }
