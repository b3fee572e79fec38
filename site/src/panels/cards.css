.cards {
  display: grid;
  grid-template-columns: repeat(6, minmax(0, 1fr));
  gap: 0.5rem;
  margin: 0;
  padding: 0.25rem var(--margin) 0;
  list-style: none;
  outline: none;
}

li { display: grid; margin: 0; min-height: 8rem }

.bird-card {
  position: relative;
  padding: 0.55rem 0.75rem;
  border: 1px solid var(--rule);
  border-radius: 0.7rem;
  background: var(--panel);
  font-size: 0.8rem;
  line-height: 1.3;
  font-variant-numeric: tabular-nums;
}

.bird-card:hover { border-color: color-mix(in srgb, var(--liquid) 50%, var(--rule)) }

.bird-card.selected {
  border-color: var(--liquid);
  background: color-mix(in srgb, var(--liquid) 12%, var(--panel));
}

header { display: flex; align-items: baseline; justify-content: space-between }

header button {
  position: static;
  padding: 0;
  background: none;
  color: var(--liquid);
  font: 600 1.15rem/1.25 var(--font-heading);
}

/* A click anywhere on a card counts as a click on its name. */
header button::after { content: ""; position: absolute; inset: 0 }

.wetness, dt { color: var(--faint) }

.mood {
  margin: 0;
  font-size: 0.85rem;
  white-space: nowrap;
  overflow: hidden;
  text-overflow: ellipsis;
}

.liquid-bar {
  display: flex;
  height: 0.35rem;
  margin-block: 0.4rem;
  border-radius: 1rem;
  overflow: hidden;
}

.liquid-bar :nth-child(1) { background: color-mix(in srgb, var(--liquid) 45%, var(--panel)) }
.liquid-bar :nth-child(2) { background: var(--liquid) }
.liquid-bar :nth-child(3) { background: #fff }

dl { display: grid; grid-template-columns: 1fr auto 1fr; gap: 0; margin: 0 }
dl div { display: block; white-space: nowrap }
dl div:nth-child(2) { text-align: center }
dl div:nth-child(3) { text-align: right }
dt, dd { margin: 0; font-size: inherit; font-weight: 400 }
dl div:nth-child(1) .degrees { color: var(--belly-ink) }
dl div:nth-child(3) .degrees { color: var(--head-ink) }

.vacancy {
  display: flex;
  align-items: center;
  justify-content: center;
  gap: 0.4rem;
  border: 1px dashed var(--faint);
  border-radius: 0.7rem;
  color: var(--faint);
}

button.vacancy:hover { color: var(--foreground) }
.vacancy.locked { margin: 0; border-color: var(--rule) }

/* A tablet has each cup's two cards one above the other, and a phone has just one cup's. */
@media (40rem <= width < 70rem) {
  .cards { grid-template: 1fr 1fr / repeat(3, minmax(0, 1fr)); grid-auto-flow: column }
}

@media (width < 40rem) {
  .cards { grid-template-columns: repeat(2, minmax(0, 1fr)) }
  .elsewhere { display: none }
}
