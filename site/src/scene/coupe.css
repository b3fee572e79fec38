.spill { fill: #8fe3ff; opacity: 0.1 }

.stem, .bowl {
  fill: #fff;
  fill-opacity: 0.1;
  stroke: #fff;
  stroke-opacity: 0.75;
  stroke-width: 1.8;
  stroke-linecap: round;
}

.water { fill: #63c8f5; opacity: 0.5 }
.waterline { stroke: #d3f4ff; stroke-width: 1.6 }
.gleam { fill: none; stroke: #fff; stroke-width: 3; stroke-linecap: round; opacity: 0.55 }
