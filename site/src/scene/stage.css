/* A bird at either end swings its tail a little way out of the picture. */
.stage { padding-inline: var(--margin); overflow: clip }
svg { display: block; width: 100%; overflow: visible; touch-action: none; user-select: none; -webkit-user-select: none }
svg.gripping { cursor: grabbing }
.cup { cursor: pointer }
