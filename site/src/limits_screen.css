.limits { display: grid; gap: 1.5rem; align-items: start }
@media (width >= 56rem) { .limits { grid-template-columns: minmax(0, 2fr) minmax(0, 1fr) } }

h2 { font-size: 1.1rem }
.starts { --gap: 0.5rem }
.limit { display: grid; grid-template-columns: auto 1fr; gap: 1rem }
.limit > div { display: grid; gap: 0.3rem }
.limit input { width: 9rem }
