.nail { fill: #ffe9dc; opacity: 0.8 }

.vapor path {
  fill: none;
  stroke: #d9f5ff;
  stroke-width: 2.5;
  stroke-linecap: round;
  animation: rise 2.1s linear infinite var(--motion);
}

@keyframes rise {
  from { opacity: 0 }
  35% { opacity: 0.9 }
  to { opacity: 0; translate: 0 -30px }
}

.splash { pointer-events: none }
.splash ellipse { fill: none; stroke: #fff; stroke-width: 1.6 }
.splash circle { fill: #d3f4ff }
