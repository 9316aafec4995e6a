.verdict { display: grid; gap: 0.7rem; align-content: start; min-height: 16.5rem; position: relative; overflow: hidden }

/* A bar sweeps along the top while the search is at work. */
.verdict[data-seeking="true"]::before {
  content: ""; position: absolute; top: 0; left: 0; width: 35%; height: 2px;
  background: var(--primary); animation: sweep 0.9s linear infinite;
}
@keyframes sweep { from { translate: -100% } to { translate: 290% } }

.headline h2 { display: flex; align-items: center; gap: 0.5rem; font-size: 1.45rem; color: var(--tone, inherit) }
.headline p { margin: 0.2rem 0 0 }
.good { --tone: var(--safe) }
.bad { --tone: var(--cut) }

.figures { display: grid; grid-template-columns: 1fr auto auto; gap: 0.25rem 1.1rem; margin: 0 }
.figures div { display: grid; grid-column: 1 / -1; grid-template-columns: subgrid }
.figures dt { display: flex; align-items: center; gap: 0.5rem; color: inherit; font-size: inherit }
.figures dt::before { content: ""; width: 1.1rem; height: 4px; border-radius: 2px; background: var(--route, none) }
.figures dd { margin: 0; text-align: end; font-variant-numeric: tabular-nums }
.sum { border-top: 1px solid var(--border); padding-top: 0.3rem; font-weight: 650 }

.apart, .edge, .hint, .landfall, .meeting { margin: 0; font-size: 0.85rem }
.verdict p { overflow-wrap: anywhere }
:is(.apart, .edge, .landfall):not(.warning) { color: var(--muted-foreground) }
