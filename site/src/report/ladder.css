fieldset { display: grid; gap: 0; margin: 0; padding: 0; border: 0 }
legend { padding: 0; margin-bottom: 0.4rem }

.rung {
  display: grid; grid-template-columns: auto 3.9rem 1fr minmax(6.3rem, max-content) 1rem; gap: 0.5rem; align-items: center;
  margin: 0 -0.5rem; padding: 0.22rem 0.5rem; border-radius: 6px; cursor: pointer; font-weight: 400;
}
.rung:hover { background: var(--accent) }
.rung:has(:checked) { background: var(--chosen); font-weight: 650 }
.rung input { margin: 0 }

.bar { display: block; height: 7px; border-radius: 2px; background: #3f7d9e; transition: width 0.25s }
.rung:has(:checked) .bar { background: #7fd3ea }
.price { text-align: end; font-variant-numeric: tabular-nums }
.missing { grid-column: 3 / 5; color: var(--muted-foreground); font-weight: 400 }
.standing { display: flex; color: var(--safe) }
.standing.shares { color: var(--cut) }
