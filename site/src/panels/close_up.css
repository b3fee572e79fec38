svg {
  display: block;
  width: 100%;
  max-height: 19rem;
  mask-image: linear-gradient(#000 90%, transparent);
}

.ring { fill: none; stroke: #fff; stroke-width: 1; stroke-dasharray: 3 3; opacity: 0.6 }
.ring.lit { stroke-width: 2.5; stroke-dasharray: none; opacity: 1 }

.sum {
  margin: 0.25rem 0 0.7rem;
  font-size: 0.85rem;
  font-variant-numeric: tabular-nums;
  text-align: center;
}

.sum strong { color: var(--liquid); white-space: nowrap }

ol {
  display: grid;
  grid-template-columns: 1fr 1fr;
  gap: 0.4rem;
  margin: 0;
  padding: 0;
  list-style: none;
  counter-reset: step;
}

li {
  margin: 0;
  padding: 0.4rem 0.6rem;
  border: 1px solid var(--rule);
  border-radius: 0.5rem;
  color: var(--faint);
  font-size: 0.8rem;
  line-height: 1.35;
  transition: 0.2s;
}

li strong { display: block; font-size: 0.9rem; counter-increment: step }
li strong::before { content: counter(step) ". " }

li.lit {
  border-color: var(--liquid);
  background: color-mix(in srgb, var(--liquid) 14%, transparent);
  color: var(--foreground);
}

/* The sum would otherwise wrap and unwrap as its numbers change. */
@media (width < 70rem) { .sum strong { display: block } }
