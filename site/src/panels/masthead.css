header {
  display: flex;
  flex-wrap: wrap;
  align-items: center;
  justify-content: space-between;
  gap: 0.5rem 1rem;
  padding: 0.8rem calc(var(--margin) + 0.25rem) 0.4rem;
}

h1 { margin: 0; font-size: 1.75rem; font-weight: 500; line-height: 1.15 }
h1 em { color: #ff8fb4 }
p { margin: 0; color: var(--faint) }
.controls { display: flex; gap: 0.5rem }
.speeds { display: flex; gap: 2px }

.score {
  display: flex;
  align-items: center;
  gap: 0.35rem;
  margin-right: 0.5rem;
  color: var(--brass);
  text-decoration: none;
}

@media (width < 40rem) {
  h1 { font-size: 1.5rem }
  p { font-size: 0.85rem }
  .controls { flex: 1; flex-wrap: wrap; justify-content: space-between; gap: 0.25rem }
  .score, .word { display: none }
}

@media (width < 24rem) {
  #puzzles :global(svg) { display: none }
  .controls button:not(.icon) { padding-inline: 0.55rem }
}
