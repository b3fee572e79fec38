/* A bird at either end swings its tail a little way out of the picture. */
.stage { padding-inline: var(--margin); overflow: clip }

svg {
  display: block;
  width: 100%;
  overflow: visible;
  touch-action: none;
  user-select: none;
  -webkit-user-select: none;
}

svg.gripping { cursor: grabbing }
.cup { cursor: pointer }
nav { display: none }

@media (width < 40rem) {
  .stage { padding: 0 }
  svg { width: 300%; max-width: none; transition: translate 0.35s }
  .at-cup-1 svg { translate: -33.333% }
  .at-cup-2 svg { translate: -66.667% }

  nav {
    display: grid;
    grid-template-columns: repeat(3, 1fr);
    gap: 2px;
    margin: 0.25rem var(--margin);
  }
}
