.celebration { fill: var(--liquid); pointer-events: none }
.gold { fill: #ffe08a }

/* The table is frozen by now, so this doesn't go by --motion. */
@media (prefers-reduced-motion: no-preference) {
  .piece { animation: burst 1.1s cubic-bezier(0.2, 1.3, 0.4, 1) backwards }
}

@keyframes burst { from { opacity: 0; translate: 0 100px; rotate: -270deg; scale: 0.3 } }
