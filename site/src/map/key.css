.key { display: flex; align-items: center; min-height: 2.3rem; padding: 0.3rem 0.9rem; font-size: 0.85rem }
p { margin: 0; font-variant-numeric: tabular-nums }
ul { display: flex; flex-wrap: wrap; gap: 0.1rem 1.2rem; margin: 0; padding: 0; list-style: none; color: var(--muted-foreground) }
li { display: flex; align-items: center; gap: 0.4rem; margin: 0 }

.mark { width: 1.3rem; height: 0.8rem; border-radius: 2px }
.depths { width: 3rem; background: linear-gradient(90deg, #4ca4b4, #20668e, #0a2042) }
.steep { background: radial-gradient(#bfe3ff 0.8px, #174b78 1.2px) 0 0 / 4px 4px }
.closed { border: 1px solid var(--protected); background: repeating-linear-gradient(135deg, #5fe39a88 0 1.5px, #0000 1.5px 4px) }
.circle { width: 0.9rem; height: 0.9rem; border: 1px dashed light-dark(#21344d, #fff); border-radius: 50% }

@media (max-width: 40rem) {
  .key { min-height: 3.4rem }
}
