.reports { display: grid; gap: 0.5rem; margin: 0; padding: 0; list-style: none }
.reports :is(li, p) { margin: 0 }
.waiting { gap: 0.6rem; text-align: start }
