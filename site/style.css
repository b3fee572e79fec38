@import "stet/look";

@palette { color: #ff6f9c }

:root {
  --night: #150f29;
  --panel: #1f1739;
  --rule: #372c58;
  --faint: #b3a8cf;
  --brass: #e2b866;
  --head-ink: #8fe3ff;
  --belly-ink: #ffb783;
  --margin: 1rem;
  --font-heading: "Iowan Old Style", "Palatino Linotype", Palatino, Georgia, serif;
  /* Whether the decorations that CSS animates are moving. */
  --motion: running;
}

html, body { background: var(--night) }

/* Whatever belongs to a bird has its name as a class, and so gets the color of its liquid. */
.rosa { --liquid: #ff5c9d }
.mango { --liquid: #ff9147 }
.sunny { --liquid: #ffd84d }
.minty { --liquid: #4be3ac }
.skye { --liquid: #54b9ff }
.violet { --liquid: #bb8cff }

main { max-width: 110rem; margin-inline: auto; background: var(--night) }


button:where(:not(.plain, .primary)) { border-color: #4a3c75; background: #2e2352 }
button:where(:not(.plain, .primary):enabled:hover) { background: #3d2f6b }
button[aria-pressed="true"]:not(.plain) { border-color: var(--brass); background: color-mix(in srgb, var(--brass) 24%, var(--panel)); color: #fff0c2 }
.slider { display: flex; align-items: center; gap: 0.6rem }
.slider input { flex: 1; min-width: 0 }

.paused { --motion: paused }

@media (prefers-reduced-motion: reduce) { :root { --motion: paused } }
