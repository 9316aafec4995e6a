polyline { fill: none; stroke-linecap: round; stroke-linejoin: round }
.glow { stroke: var(--route); stroke-opacity: 0.55; stroke-width: 9; stroke-linecap: butt }
.casing { stroke: #04101f; stroke-opacity: 0.75; stroke-width: 3.2 }
.core { stroke: var(--route); stroke-width: 1.7 }
.cut .core { stroke: #7d8899; stroke-dasharray: 2 3 }
.preview { stroke: var(--route); stroke-width: 1; stroke-dasharray: 2.5 2 }

.gap polyline { stroke: #fff; stroke-width: 0.5; stroke-dasharray: 0.6 1.4 }
.gap line { stroke: #fff; stroke-width: 0.35 }
.gap text { fill: #fff; font-size: var(--small-label-size) }

.approach { fill: none; stroke: #fff; stroke-opacity: 0.55; stroke-width: 0.45; stroke-dasharray: 2 2 }

.landing circle { fill: #fff; stroke: #04101f; stroke-width: 0.9 }
.landing .dot { fill: #04101f; stroke: none }
.landing text { fill: #fff; font-weight: 650 }

@media (max-width: 40rem) {
  .casing { stroke-width: 4.4 }
  .core { stroke-width: 2.6 }
}
