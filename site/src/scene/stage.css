/* A bird that stands back at either end has its tail, and any jar, a little way out of the picture. */
.stage { padding-inline: max(var(--margin), 1.8%); overflow: clip }

svg {
  display: block;
  width: 100%;
  overflow: visible;
  touch-action: none;
  user-select: none;
  -webkit-user-select: none;
}

svg.gripping { cursor: grabbing }
.cup { cursor: pointer }
svg :global(.locked) { cursor: not-allowed }
nav { display: none }

@media (width < 40rem) {
  .stage { padding: 0 }

  svg {
    width: 300%;
    max-width: none;
    translate: calc(var(--pan, 0%) + var(--lean, 0%));
    transition: translate 0.35s;
  }

  .at-cup-1 svg { --pan: -33.333% }
  .at-cup-2 svg { --pan: -66.667% }
  .lean-left svg { --lean: 1.9% }
  .lean-right svg { --lean: -1.9% }

  nav {
    display: grid;
    grid-template-columns: repeat(3, 1fr);
    gap: 2px;
    margin: 0.25rem var(--margin);
  }
}
