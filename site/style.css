@import "stet/look";

@palette { color: #ff6f9c }

:root {
  --night: #150f29;
  --panel: #1f1739;
  --rule: #372c58;
  --faint: #b3a8cf;
  --brass: #e2b866;
  --head-ink: #8fe3ff;
  --belly-ink: #ffb783;
  --margin: 1rem;
  --font-heading: "Iowan Old Style", "Palatino Linotype", Palatino, Georgia, serif;
  /* Whether the decorations that CSS animates are moving. */
  --motion: running;
}

html, body { background: var(--night) }

/* Whatever belongs to a bird has its name as a class, and so gets the color of its liquid. */
.rosa { --liquid: #ff5c9d }
.mango { --liquid: #ff9147 }
.sunny { --liquid: #ffd84d }
.minty { --liquid: #4be3ac }
.skye { --liquid: #54b9ff }
.violet { --liquid: #bb8cff }

main {
  max-width: 110rem;
  margin-inline: auto;
  padding-bottom: var(--margin);
  background: var(--night);
}

button:where(:not(.plain, .primary)) { border-color: #4a3c75; background: #2e2352 }
button:where(:not(.plain, .primary):enabled:hover) { background: #3d2f6b }

button[aria-pressed="true"]:not(.plain) {
  border-color: var(--brass);
  background: color-mix(in srgb, var(--brass) 24%, var(--panel));
  color: #fff0c2;
}

dialog, .toast { border: 1px solid #4a3c75; background: #271d48 }
.slider { display: flex; align-items: center; gap: 0.6rem }
.slider input { flex: 1; min-width: 0 }

.star { color: var(--brass); white-space: nowrap }
.star svg { margin-right: 0.25rem; fill: currentColor }

/* What a puzzle has locked loses its color too. */
.in-puzzle :is(button, input):disabled { filter: grayscale(1) }
.in-puzzle .slider:has(:disabled) { color: var(--faint) }

/* On a short, small screen the title makes way, so that a puzzle is in sight with its birds. */
@media (height < 42rem) and (width < 70rem) { .in-puzzle > header hgroup { display: none } }

/* The most height that the picture may take. A phone keeps room for the cups' buttons below it, and
   a puzzle for its goal and Go above it. */
@media (width < 40rem) { main { --picture-room: calc(100svh - 3rem) } }
.in-puzzle { --picture-room: calc(100svh - 7.5rem) }
@media (width < 24rem) { .in-puzzle { --picture-room: calc(100svh - 10.5rem) } }

.paused { --motion: paused }

@media (prefers-reduced-motion: reduce) { :root { --motion: paused } }

.studies {
  display: grid;
  grid-template-columns: minmax(0, 5fr) minmax(0, 7fr);
  gap: 0.5rem;
  margin: 0.5rem var(--margin) 0;
}

.panel {
  padding: 0.9rem;
  border: 1px solid var(--rule);
  border-radius: 0.7rem;
  background: var(--panel);
}

.panel > header { display: flex; flex-wrap: wrap; align-items: baseline; gap: 0 0.75rem }
.panel h2 { margin: 0; font: 500 1.4rem var(--font-heading) }
.panel > header p { margin: 0; color: var(--faint); font-size: 0.85rem }

@media (width < 52rem) {
  :root { --margin: 0.5rem }
  .studies { grid-template-columns: minmax(0, 1fr) }
}
