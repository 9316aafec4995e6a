.contact { fill: var(--kind); stroke: #04101f; stroke-width: 0.8 }

.struck { fill: var(--kind); fill-opacity: 0.45; stroke: #fff; stroke-width: 0.8; animation: throb 1.2s ease-in-out infinite alternate }
@keyframes throb { to { fill-opacity: 0.1 } }

.ripple { fill: none; stroke: var(--kind); stroke-width: 1.4; opacity: 0; transform-box: fill-box; transform-origin: center; animation: spread 2.4s ease-out infinite }
.ripple:nth-of-type(2) { animation-delay: 0.8s }
.ripple:nth-of-type(3) { animation-delay: 1.6s }
@keyframes spread { from { scale: 0.05; opacity: 1 } }

.traffic { fill: none; stroke: var(--route); stroke-width: 4.4; stroke-linecap: round; stroke-dasharray: 0 16; animation: flow 0.45s linear 60 }
@keyframes flow { to { stroke-dashoffset: -16 } }

.break circle { fill: #e5372b; stroke: #fff; stroke-width: 0.9 }
.break path { stroke: #fff; stroke-width: 1.2; stroke-linecap: round }

.bulletins { position: absolute; inset: 0.7rem 0.7rem auto; display: flex; justify-content: center; pointer-events: none }
.bulletin { display: flex; align-items: center; gap: 0.6rem; padding: 0.35rem 0.4rem 0.35rem 1rem; border: 1px solid var(--safe); border-radius: 8px; background: light-dark(#fff, #07111fee); pointer-events: auto }
.bulletin.outage { border-color: var(--cut); background: light-dark(#fdeceb, #3b0d09ee) }
.bulletin p { margin: 0 }

/* A phone's chart is too small to cover. */
@media (max-width: 40rem) {
  .bulletins { position: static }
  .bulletin { margin: 0.4rem; font-size: 0.88rem }
}
