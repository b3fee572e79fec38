.rail { stroke: var(--brass); stroke-width: 3; stroke-linecap: round; opacity: 0.6 }
.grip-fan { cursor: grab }
.brass { fill: var(--brass) }
.cage { fill: #1b1440; stroke: var(--brass); stroke-width: 2.5 }
.blades { fill: #8fd8d2 }
.on .blades { animation: spin 0.45s linear infinite var(--motion) }

.wind {
  fill: none;
  stroke: #d9f5ff;
  stroke-width: 2.5;
  stroke-linecap: round;
  stroke-dasharray: 50 130;
  opacity: 0.35;
  pointer-events: none;
  animation: blow 0.6s linear infinite var(--motion);
}

@keyframes spin { to { rotate: 360deg } }
@keyframes blow { to { stroke-dashoffset: -180 } }
