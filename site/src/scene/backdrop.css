.star { fill: #fff; opacity: 0.55 }
.moon { fill: #ffe9c9 }
.sun { fill: #f9936f; opacity: 0.6 }
.cloud { stroke: #ffb3a7; stroke-width: 8; stroke-linecap: round; opacity: 0.14 }
.far-bird { fill: none; stroke: #f6a3bd; stroke-width: 2; stroke-linecap: round; opacity: 0.6 }
.far-shore, .palm { fill: #2d1b4d }
.glitter { stroke: #ff9d80; stroke-width: 3; stroke-linecap: round; opacity: 0.25 }
.wall { fill: var(--night) }
.arches { fill: none; stroke: var(--brass); stroke-width: 2; opacity: 0.45 }
.table-edge { stroke: var(--brass); stroke-width: 1.5; opacity: 0.35 }
