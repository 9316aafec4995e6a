.shadow { fill: #020a18; opacity: 0.2; translate: 0.6px 0.9px }
.layer { stroke: #fff; stroke-opacity: 0.1; stroke-width: 0.3 }
.coast { stroke: #fff8e1; stroke-opacity: 0.9; stroke-width: 0.7 }
.steep { opacity: 0.5 }

.scale path { fill: none; stroke: #fff; stroke-width: 0.7; filter: drop-shadow(0 0 0.6px #04101f) drop-shadow(0 0 0.3px #04101f) }
.scale text { fill: #fff; font-size: var(--small-label-size) }
