.nail { fill: #ffe9dc; opacity: 0.8 }

.vapor path {
  fill: none;
  stroke: #d9f5ff;
  stroke-width: 2.5;
  stroke-linecap: round;
  animation: rise 2.1s linear infinite var(--motion);
}

@keyframes rise {
  from { opacity: 0 }
  35% { opacity: 0.9 }
  to { opacity: 0; translate: 0 -30px }
}

.splash { pointer-events: none }
.splash ellipse { fill: none; stroke: #fff; stroke-width: 1.6 }
.splash circle { fill: #d3f4ff }

.cloth { fill: #f4fbff; stroke: #8fb4cc; stroke-width: 1.5; stroke-linejoin: round }
.cloth.behind { fill: #c5dcea }
.stripe { stroke: #2f9fc4; stroke-width: 5 }
.fringe { stroke: #f4fbff; stroke-width: 7; stroke-dasharray: 2 3 }
.rubbing { animation: rub 0.18s ease-in-out infinite alternate var(--motion) }

@keyframes rub {
  from { rotate: -7deg; translate: 3px 1px }
  to { rotate: 9deg; translate: -3px -2px }
}
