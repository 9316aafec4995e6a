#chart { --small-label-size: 0.85em; display: block; width: 100%; text-anchor: middle; user-select: none; touch-action: none; outline-offset: -2px }
#chart :global(*) { pointer-events: none }
#chart :global(text) { paint-order: stroke; stroke: #04101f; stroke-opacity: 0.8; stroke-width: 1.5; stroke-linejoin: round }
#chart:focus:not(:focus-visible) { outline: none }
#chart.brushing { cursor: crosshair }
#chart.gripping { cursor: move }

.cursor { fill: #fff; fill-opacity: 0.1; stroke: #fff; stroke-width: 0.5 }

@media (max-width: 62rem) {
  #chart { --small-label-size: 1em }
}
