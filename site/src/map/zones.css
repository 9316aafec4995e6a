.protected { fill: var(--protected); fill-opacity: 0.16; stroke: var(--protected); stroke-width: 0.7 }
.hatch { fill: var(--protected); opacity: 0.5 }

.hazard { fill: var(--kind); fill-opacity: 0.3; stroke: var(--kind); stroke-width: 0.6 }
.hazard.shared { fill-opacity: 0.5; stroke-width: 1.3; stroke-dasharray: 3 1.5 }

.label { color: color-mix(in oklab, var(--kind) 35%, white) }
.label text { fill: currentColor; font-style: italic }
