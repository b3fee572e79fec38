.puzzle {
  display: grid;
  grid-template-columns: minmax(0, 1fr) auto minmax(max-content, 1fr);
  align-items: center;
  column-gap: 1.25rem;
  margin: 0.1rem var(--margin) 0.4rem;
  padding: 0.45rem 0.9rem;
  border: 1px solid var(--brass);
  border-radius: 0.7rem;
  background: var(--panel);
  font-variant-numeric: tabular-nums;
}

hgroup { display: flex; flex-flow: row wrap; align-items: baseline; gap: 0 0.75rem }
h2 { margin: 0; color: var(--brass); font: 500 1.4rem/1.2 var(--font-heading) }
p { margin: 0 }
.goal { color: var(--foreground) }

.counts { display: flex; align-items: baseline; gap: 0.9rem; margin: 0; padding: 0; list-style: none }
.counts::before { content: "Sips" / ""; color: var(--faint); font-size: 0.85rem }
.counts li { margin: 0; color: var(--liquid); font-size: 0.85rem; white-space: nowrap }
.counts strong { display: inline-block; min-width: 2ch; font-size: 1.15rem }

.controls { display: flex; align-items: center; justify-content: flex-end; gap: 0.5rem }
.changes { color: var(--faint); white-space: nowrap }
.countdown { min-width: 4ch; font-size: 1.3rem; font-weight: 600; text-align: right; white-space: nowrap }
#trial { min-width: 5.5rem }

.verdict { grid-column: 1 / -1 }
.verdict strong { margin-right: 0.3rem; color: #ff8fb4; font: 600 1.15rem var(--font-heading) }
.verdict .solved { color: var(--brass) }

@media (width < 70rem) {
  .puzzle { grid-template-columns: minmax(0, 1fr) auto }
  .counts { grid-area: 2 / 1 / auto / -1 }
}

@media (width < 40rem) {
  .puzzle { grid-template-columns: minmax(0, 1fr); row-gap: 0.2rem; padding-inline: 0.6rem }
  hgroup { column-gap: 0.5rem }
  h2 { font-size: 1.15rem }
  .goal, .changes, .verdict { font-size: 0.85rem; line-height: 1.3 }
  .counts { flex-wrap: wrap; gap: 0 0.3rem }
  .counts li { font-size: 0.75rem }
  .counts strong { font-size: 0.9rem }
  .changes { margin-right: auto; white-space: normal }
  .counts::before { content: none }
  .controls { gap: 0.35rem }
}
