section { display: flex; flex-direction: column; gap: 0.6rem }
h3 { margin: 0; font-size: 1rem; font-weight: 500 }
svg { display: block; width: 100%; overflow: visible }

path, polyline {
  fill: none;
  stroke-linejoin: round;
  stroke-linecap: round;
  vector-effect: non-scaling-stroke;
}

.lanes { display: grid; gap: 0.5rem; margin-bottom: auto; padding-bottom: 0.5rem }
.lane, .temperatures { display: grid; grid-template-columns: 3.4rem minmax(0, 1fr) }
.lane { align-items: center; color: var(--liquid); font-size: 0.85rem }
.lane svg { height: 2.6rem }
.lane polygon { fill: var(--liquid); opacity: 0.2 }
.lane polyline { stroke: var(--liquid); stroke-width: 1.5 }
.mark { stroke: #fff; stroke-width: 8 }
.hole { stroke: var(--panel); stroke-width: 5 }

.temperatures svg { height: 6.5rem }
.temperatures polyline { stroke: currentColor; stroke-width: 2 }
.belly { color: var(--belly-ink) }
.head { color: var(--head-ink) }
.grid { stroke: var(--rule) }

.scale, .axis {
  display: flex;
  justify-content: space-between;
  color: var(--faint);
  font-size: 0.75rem;
}

.scale { flex-direction: column; line-height: 0 }
.axis { margin: 0 0 0 3.4rem }
