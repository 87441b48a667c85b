.hero {
  display: grid;
  gap: 0.9rem;
  margin-bottom: 1rem;
  padding: clamp(1.25rem, 4vw, 2.75rem);
  border-radius: calc(var(--radius) * 1.6);
  background: linear-gradient(120deg, #0d3570, #1553a8);
  color: white;
}
.hero h1 { font-size: clamp(1.8rem, 5vw, 2.6rem); line-height: 1.1 }
.hero p { margin: 0; max-width: 36rem; font-size: 1.1rem }
.hero input { width: 100%; max-width: 30rem; height: 3rem; background-color: var(--background); color: var(--foreground) }

.buildings {
  display: grid;
  grid-template-columns: repeat(auto-fill, minmax(min(21rem, 100%), 1fr));
  gap: 1rem;
  padding: 0;
  list-style: none;
}
.buildings li { position: relative; display: flex; gap: 0.9rem; margin: 0 }
.buildings li:hover { border-color: var(--primary) }
.buildings li > div { display: grid; flex: 1; gap: 0.3rem; align-content: start; justify-items: start }
.buildings a { color: inherit; text-decoration: none }
.buildings a::after { content: ""; position: absolute; inset: 0 }
.buildings :is(h3, p) { margin: 0 }

.invitation { flex: 1 1 14rem; max-width: none; margin-inline: 0.4rem }
.reach { display: flex; width: 100%; height: 0.5rem; margin-top: 0.4rem; overflow: hidden; border-radius: 1rem }
.reach span { flex: 1; background: var(--tone, var(--border)); box-shadow: inset -1px 0 var(--card) }
