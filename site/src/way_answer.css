.verdict { display: flex; gap: 1rem; padding: 1.1rem 1.25rem; border-radius: var(--radius); background: var(--muted); outline: none; scroll-margin-block: 8rem }
.verdict.success { background: var(--success-soft) }
.verdict.warning { background: var(--warning-soft) }
.verdict.danger { background: var(--destructive-soft) }
.verdict > :global(svg) { flex: none; width: 2rem; height: 2rem }
.verdict h2 { margin-bottom: 0.25rem; color: inherit; font-size: 1.35rem }
.verdict p { color: var(--foreground) }

.way, .others { margin: 0; padding: 0; list-style: none }

/* The places are dots on a line, and each passage sits between two of them. */
.way li { position: relative; margin: 0; padding: 0 0 0.6rem 2rem }
.way li::before { content: ""; position: absolute; inset: 0.8rem auto -0.8rem 0.45rem; border-left: 2px solid var(--input) }
.way li:last-child::before { display: none }
.way li::after {
  content: "";
  position: absolute;
  inset: 0.25rem auto auto 0;
  width: 1rem;
  height: 1rem;
  border: 3px solid var(--primary-text);
  border-radius: 50%;
  background: var(--background);
}
.way li:last-child::after { background: var(--primary-text) }
.stop { font-weight: 650 }

.leg { display: flex; gap: 0.8rem; margin-top: 0.5rem; padding: 0.75rem; border: 1px solid var(--border); border-radius: var(--radius); background: var(--card) }
.leg:not(.fit-usable) { border-color: var(--tone) }
.leg > div { display: grid; gap: 0.3rem }
.leg p { margin: 0 }
.leg a, .barrier { font-weight: 600 }
.figures { display: flex; flex-wrap: wrap; gap: 0.35rem }
.figures .badge { font-size: 0.9rem }
