.problems { display: grid; gap: 0.3rem; margin: 0; padding: 0; list-style: none }
.problems li { display: flex; gap: 0.4rem; margin: 0 }
.problems li > :global(svg) { flex: none; margin-top: 0.25em; color: var(--warning) }
