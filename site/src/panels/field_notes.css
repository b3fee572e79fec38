section { margin: 0.5rem var(--margin) 0 }

ul {
  display: grid;
  grid-template-columns: repeat(3, minmax(0, 1fr));
  gap: 0.4rem;
  margin: 0.6rem 0 0;
  padding: 0;
  list-style: none;
}

li {
  display: grid;
  grid-template-columns: auto 1fr;
  gap: 0.6rem;
  min-height: 4.6rem;
  margin: 0;
  padding: 0.55rem 0.7rem;
  border: 1px dashed var(--rule);
  border-radius: 0.5rem;
  color: var(--faint);
  font-size: 0.85rem;
  line-height: 1.35;
}

li :global(svg) { margin-top: 0.2rem }
strong { display: block; color: var(--foreground); font-size: 0.95rem }

.found {
  border: 1px solid var(--brass);
  background: color-mix(in srgb, var(--brass) 10%, transparent);
  color: #fff0c2;
}

@media (width < 52rem) {
  ul { grid-template-columns: minmax(0, 1fr) }
  li { min-height: 0 }
}
