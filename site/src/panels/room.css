section {
  display: grid;
  grid-template-columns: repeat(5, minmax(0, 1fr));
  gap: 0.4rem 1.25rem;
  margin: 0.5rem var(--margin) 0;
  padding: 0.55rem 0.9rem;
  border: 1px solid var(--rule);
  border-radius: 0.7rem;
  background: var(--panel);
}

section > div { display: flex; align-items: center; gap: 0.5rem }
label { flex: 1; min-width: 0; white-space: nowrap }
.amount { width: 2.6rem; color: var(--faint); font-variant-numeric: tabular-nums }

@media (width < 70rem) {
  section { grid-template-columns: repeat(2, minmax(0, 1fr)) }
  label { display: grid; grid-template-columns: 5rem minmax(0, 1fr) }
}

@media (width < 40rem) { section { grid-template-columns: minmax(0, 1fr) } }
