.tools {
  margin: 0.5rem var(--margin) 0;
  padding: 0.7rem 0.9rem 0.85rem;
  border: 1px solid var(--rule);
  border-radius: 0.7rem;
  background: var(--panel);
  outline: none;
}

.advice { margin: 0; color: var(--faint) }
.advice strong { margin-right: 0.4rem; color: var(--liquid); font: 600 1.15rem var(--font-heading) }

.toolbar {
  display: flex;
  flex-wrap: wrap;
  justify-content: space-between;
  gap: 0.6rem 1.25rem;
  margin-top: 0.55rem;
}

fieldset {
  display: flex;
  flex-flow: row wrap;
  align-items: center;
  gap: 0.4rem;
  margin: 0;
  padding: 0;
  border: 0;
}

.notch { width: 3.4rem; color: var(--faint); font-size: 0.85rem }

/* The advice changes length as the bird does things, so it goes below the buttons, which stay put. */
@media (width < 40rem) {
  .tools { display: flex; flex-direction: column-reverse; gap: 0.6rem }
  .toolbar { margin: 0; column-gap: 0.4rem }
  .advice { min-height: 4.8em }
  fieldset, fieldset > :not(.icon, .notch) { flex-grow: 1 }
}

/* Each icon goes above its label, so that the hand's four buttons still share a row. */
@media (width < 26rem) {
  .by-hand { width: 100% }
  .by-hand > button { flex: 1; flex-direction: column; gap: 0.1rem; padding: 0.3rem 0.25rem }
}
