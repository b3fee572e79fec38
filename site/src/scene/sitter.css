.selection { fill: none; stroke: var(--liquid); stroke-width: 2 }

/* Only the handles take the pointer, so that nothing that's drawn can get in their way. */
.bird, .coach { pointer-events: none }
.handle { fill: none; pointer-events: all; cursor: grab }
.grip-belly { cursor: pointer }
.grip-pivot { cursor: ns-resize }
.grip-legs { cursor: ew-resize }

.coach path {
  fill: none;
  stroke: #fff6d6;
  stroke-width: 3.5;
  stroke-linecap: round;
  stroke-linejoin: round;
}

.coach text { fill: #fff6d6; font: italic 27px var(--font-heading); text-anchor: middle }
.coach { animation: beckon 1.3s ease-in-out infinite alternate var(--motion) }

@keyframes beckon { to { opacity: 0.55 } }
