/* It fades in, since on its way down it would pass through the cup. */
.jar { cursor: pointer; animation: appear 0.35s ease-out }

.glass, .wall {
  fill: #cdeeff;
  fill-opacity: 0.1;
  stroke: #e6f7ff;
  stroke-opacity: 0.85;
  stroke-width: 2.5;
}

.wall { fill: none; stroke-linecap: round; stroke-linejoin: round }

/* This edge shows by itself only along the top of the opening, where the beak dips through. */
.pane { stroke-width: 1.3 }

.gleam { fill: none; stroke: #fff; stroke-width: 6; stroke-linecap: round; opacity: 0.35 }
.mist path { fill: #e6f3ff; opacity: 0.26 }
.mist ellipse { fill: #fff; opacity: 0.5 }
text { fill: #fff; font-size: 20px; text-anchor: middle }

@keyframes appear { from { opacity: 0 } }
