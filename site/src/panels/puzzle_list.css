h2 { font: 500 1.4rem var(--font-heading) }
ul { display: grid; gap: 0.4rem; margin: 0; padding: 0; list-style: none }

li {
  position: relative;
  display: flex;
  align-items: center;
  justify-content: space-between;
  gap: 0.75rem;
  margin: 0;
  padding: 0.45rem 0.7rem;
  border: 1px solid #4a3c75;
  border-radius: 0.5rem;
}

li:hover { background: #3d2f6b }
li p { margin: 0; color: var(--faint); font-size: 0.85rem; line-height: 1.35 }
li .star { color: var(--brass) }
li .goal { color: var(--foreground) }
.record { flex: none; text-align: right }

li button {
  position: static;
  padding: 0;
  background: none;
  color: #ff8fb4;
  font: 600 1.15rem/1.25 var(--font-heading);
}

/* A click anywhere on a puzzle counts as a click on its title. */
li button::after { content: ""; position: absolute; inset: 0 }
