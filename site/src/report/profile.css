.profile { display: block; width: 100% }
.water { fill: #123a66 }
.ground { fill: #27303c }
line { stroke: #fff; stroke-opacity: 0.12 }
text { fill: var(--muted-foreground); font-size: 10.5px }
.seabed { fill: none; stroke: var(--route); stroke-width: 2; stroke-linejoin: round }
.armor { fill: var(--armor); stroke: var(--card); stroke-width: 0.8 }
.trench { fill: var(--trench) }
.lit { fill: #fff; opacity: 0.2; pointer-events: none }

@media (max-width: 40rem) {
  text { font-size: 13px }
  .name { font-size: 18px }
}
