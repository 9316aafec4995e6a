.tools { display: flex; flex-wrap: wrap; gap: 0.15rem; padding: 0.4rem 0.5rem 0 }
.tool { display: flex; flex: 1 0 auto; width: auto; align-items: center; justify-content: center; gap: 0.35rem; padding: 0.42rem 0.4rem; border-radius: 6px; font-size: 0.88rem; cursor: pointer }
.tool :global(svg) { color: var(--kind, #9fc3dd) }
.tool.kind-protect { --kind: var(--protected) }
.tool.leads { margin-inline-start: 0.5rem }
.tool:hover { background: var(--accent) }
.tool[aria-pressed="true"] { background: var(--chosen); box-shadow: inset 0 0 0 1px var(--kind, #7fd3ea) }

.settings { display: flex; flex-wrap: wrap; align-items: center; gap: 0.2rem 1.1rem; min-height: 2.6rem; padding: 0.2rem 0.9rem; font-size: 0.88rem }
.settings p { flex: 1 1 14rem; margin: 0; color: var(--muted-foreground) }
.settings label { display: flex; align-items: center; gap: 0.5rem; font-size: inherit; font-weight: 400 }
.settings input { width: 7rem; min-height: 0; height: 1.9rem }
.settings .name { width: 8.5rem; padding-block: 0 }
.ends { display: flex; flex: 1 1 100%; flex-wrap: wrap; justify-content: space-between; gap: 0.3rem 1.1rem; min-width: 0; padding-bottom: 0.3rem }
.landings { display: flex; align-items: center; gap: 0.35rem; min-width: 0 }
.landings .name { min-width: 0 }
.landings button { flex: none; background: var(--muted) }
.landings button:hover { background: var(--chosen) }
.settings output { min-width: 3.4rem; font-variant-numeric: tabular-nums }

@container (max-width: 62rem) {
  .tools { display: grid; grid-template-columns: repeat(11, 1fr) }
  .tool { flex-direction: column; gap: 0.1rem; padding: 0.3rem 0; font-size: 0.78rem }
  .tool.leads { margin: 0 }
  .tool :global(svg) { font-size: 1rem }
}

@container (max-width: 46rem) {
  .tools { grid-template-columns: repeat(6, 1fr) }
  .tool { font-size: 0.72rem }
}
