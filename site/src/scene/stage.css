/* A bird that stands back at either end has its tail, and any jar, a little way out of the picture. */
.stage { padding-inline: max(var(--margin), 1.8%); overflow: clip }

svg {
  display: block;
  width: 100%;
  max-width: calc(var(--picture-room) * 1710 / 540);
  margin-inline: auto;
  overflow: visible;
  touch-action: pan-y;
  user-select: none;
  -webkit-user-select: none;
}

/* A swipe scrolls the page, unless it begins on one of these. Only a block heeds touch-action. */
svg :global(:is(.handle, .grip-fan, .jar)) { display: block; touch-action: none }

svg.gripping { cursor: grabbing }
.cup { cursor: pointer }
svg :global(.locked) { cursor: not-allowed }
nav { display: none }

@media (width < 40rem) {
  .stage { padding: 0; container-type: inline-size }

  /* The cup is as near the middle as the picture's ends allow. */
  svg {
    --pan: min(0px, max(100cqw - 100%, 50cqw - var(--cup)));
    width: 300%;
    translate: calc(var(--pan) + var(--lean, 0%));
    transition: translate 0.35s;
  }

  .at-cup-0 svg { --cup: 16.667% }
  .at-cup-1 svg { --cup: 50% }
  .at-cup-2 svg { --cup: 83.333% }
  .lean-left svg { --lean: 1.9% }
  .lean-right svg { --lean: -1.9% }

  nav {
    display: grid;
    grid-template-columns: repeat(3, 1fr);
    gap: 2px;
    margin: 0.25rem var(--margin);
  }
}
