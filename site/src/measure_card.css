.measure { align-content: start }
h2 { font-size: 1.1rem }
p { margin: 0 }
.figure { font-size: 2rem; font-weight: 650; line-height: 1.25 }
form { gap: 0.5rem }
.entry { display: grid; grid-template-columns: minmax(0, 1fr) auto; gap: 0.5rem; align-items: start }
.input:not(:has(:global(:disabled))) > :global(svg) { display: none }
