.jar { cursor: pointer; animation: lower 0.35s ease-out }

.glass {
  fill: #cdeeff;
  fill-opacity: 0.1;
  stroke: #e6f7ff;
  stroke-opacity: 0.85;
  stroke-width: 2.5;
}

.gleam { fill: none; stroke: #fff; stroke-width: 6; stroke-linecap: round; opacity: 0.35 }
.mist path { fill: #e6f3ff; opacity: 0.26 }
.mist ellipse { fill: #fff; opacity: 0.5 }
text { fill: #fff; font-size: 20px; text-anchor: middle }

@keyframes lower { from { translate: 0 -140px; opacity: 0 } }
