form { gap: 0.5rem }
.entry { display: grid; grid-template-columns: minmax(0, 1fr) auto; gap: 0.5rem; align-items: start }
.input:not(:has(:global(:disabled))) > :global(svg) { display: none }
