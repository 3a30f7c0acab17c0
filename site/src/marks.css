.wind-arrow { display: inline-flex; vertical-align: middle }

.stars { display: inline-flex; gap: 1px; vertical-align: middle; color: var(--border) }
.stars span { display: flex }
.stars .lit { color: var(--star) }
.stars :global(svg) { width: 1rem; height: 1rem; fill: currentColor; stroke-width: 1 }
