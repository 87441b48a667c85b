.finder { display: grid; grid-template-columns: minmax(0, 1fr); gap: 2rem; align-items: start }
h2 { font-size: 1.15rem }

/* A phone has room for the list or the answer, and a wider screen for both. */
@media (width < 56rem) { .has-answer .picker { display: none } }
@media (width >= 56rem) {
  .finder { grid-template-columns: 22rem minmax(0, 1fr) }
  .result .back { display: none }
}
@media print { .result .back { display: none } }

.destinations { display: grid; gap: 0.4rem; margin: 0; padding: 0; list-style: none }
.destinations li { margin: 0 }
.destinations a {
  display: flex;
  align-items: center;
  gap: 0.75rem;
  padding: 0.5rem 0.8rem;
  border: 1px solid var(--border);
  border-radius: var(--radius);
  background: var(--card);
  color: inherit;
  text-decoration: none;
}
.destinations a:hover { background: var(--muted) }
.destinations a[aria-current] { border-color: var(--primary); background: var(--selected); box-shadow: 0 0 0 1px var(--primary) }
.name { display: grid; flex: 1; overflow-wrap: anywhere }
.reported { display: flex; gap: 0.3rem; align-items: center; font-weight: 600 }

.own-limits { display: flex; gap: 0.5rem; align-items: center; font-size: 0.9rem }
