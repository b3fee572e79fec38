path { stroke-linejoin: round }
.spill { fill: var(--liquid); opacity: 0.16 }
.leg { fill: none; stroke: #e9949f; stroke-width: 4.5; stroke-linecap: round }
.leg.far { stroke: #a85f7d }
.knee, .foot { fill: #e9949f }

.plumes {
  fill: var(--liquid);
  fill-opacity: 0.32;
  stroke: color-mix(in srgb, var(--liquid) 50%, #fff);
  stroke-width: 1.4;
}

.hollow { fill: color-mix(in srgb, var(--liquid) 14%, #241a45); opacity: 0.88 }
.liquid { fill: var(--liquid) }
.glass { fill: url(#glass); stroke: #fff; stroke-opacity: 0.85; stroke-width: 1.8 }
.gleam { fill: none; stroke: #fff; stroke-width: 3; stroke-linecap: round; opacity: 0.7 }
.tube { fill: none; stroke: #f3e6f5; stroke-width: 12 }
.bore { fill: none; stroke: color-mix(in srgb, var(--liquid) 20%, #33265a); stroke-width: 8.8 }
.column { fill: none; stroke: var(--liquid); stroke-width: 8.8 }
.collar { fill: var(--brass); opacity: 0.75 }
.pin { fill: #fff0c2; stroke: #8a6428; stroke-width: 2.5 }
.felt { fill: #f8e4dc }
.felt.wet { fill: #ff7f95 }
.beak-tip { fill: #17101f; stroke: #f8e4dc; stroke-width: 0.9 }
.eye { fill: #fff6d6 }
.pupil { fill: #17101f }

.bubbles {
  fill: none;
  stroke: #fff;
  stroke-width: 5;
  stroke-linecap: round;
  stroke-dasharray: 0 24;
  opacity: 0.8;
  animation: bubble 0.16s linear infinite var(--motion);
}

@keyframes bubble { to { stroke-dashoffset: -24 } }
