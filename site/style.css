@import "stet/look";

/* The blue of the access sign, which leaves green, amber and red free to say how a passage fits. */
@palette { color: #1553a8; gray: warm }

/* Large text and roomy controls, for people with low vision or unsteady hands. */
:root { --font-size: 1rem; --spacing: 4.5px; --radius: 0.7rem }

.slim { max-width: 34rem }
.note { max-width: 48rem; white-space: pre-line; overflow-wrap: anywhere }
dialog, h1, .back { overflow-wrap: anywhere }

.sign-in { width: 100%; max-width: 24rem; margin-inline: auto }
.signed-out { visibility: hidden }
.sign-in-again { width: 26rem; border: 0; background: none; box-shadow: none }
.sign-in-again[open] { display: grid; gap: 1rem }
.sign-in-again > .row { order: -1 }
.sign-in-again::backdrop { background: var(--background) }
fieldset[name=code] { display: contents }

/* A box is locked while its form is being saved. */
:is(input, textarea):disabled, .input:has(:disabled) { border-style: dashed; background: var(--muted); cursor: not-allowed }

/* Some browsers ignore a tap on one, which would leave her typing in the box that she was in. */
:is(input, textarea):disabled { pointer-events: none }

/* save_message.stet has to give each toast a button, but its × is enough. */
.toast > button:not(.toast-dismiss) { display: none }

/* The links at the end of the top bar. */
.accounts { display: flex; flex: none; gap: 0.15rem; margin-inline-start: auto }
.accounts a {
  display: grid;
  justify-items: center;
  gap: 0.1rem;
  padding: 0.2rem 0.4rem;
  color: var(--muted-foreground);
  font-size: 0.75rem;
  text-decoration: none;
}
.accounts svg { width: 1.3rem; height: 1.3rem }
.accounts a:is(:hover, [aria-current]) { color: var(--primary-text) }
.accounts a[aria-current] { font-weight: 600 }

/* A phone on its side has the nav on top, where an admin's links only fit under their icons. */
@media (44rem <= width < 68rem) {
  .shell > header > nav a { flex-direction: column; justify-content: center; gap: 0.1rem; height: auto; padding-block: 0.2rem; font-size: 0.75rem }
  .shell > header > nav svg { width: 1.3rem; height: 1.3rem }
}

/* An icon on a tinted tile. */
.emblem {
  display: grid;
  flex: none;
  place-items: center;
  width: 2.75rem;
  height: 2.75rem;
  border-radius: var(--radius);
  background: color-mix(in oklab, currentColor 12%, var(--card));
  color: var(--tone, var(--primary-text));
}
.emblem svg { width: 1.4rem; height: 1.4rem }

.back { display: inline-flex; align-items: center; gap: 0.4rem; width: fit-content }

/* A badge that's too long for a small phone. */
.badge.wraps { max-width: 100%; white-space: normal }

/* A table's cell with a name, and a detail under it. */
.titled { display: grid; padding-block: 0.35rem; justify-items: start }
.titled a { font-weight: 600 }
.titled small { color: var(--muted-foreground) }

/* On a phone each row of a table is a card, and this cell takes all of its width. */
td.whole-card { flex-basis: 100% }

.fit-usable { --tone: var(--success) }
.fit-unknown { --tone: var(--warning) }
.fit-blocked { --tone: var(--destructive) }
