.schedule { display: grid; grid-template-columns: minmax(0, 1fr); gap: 0.4rem; align-content: start; min-height: 27rem }
header { display: flex; flex-wrap: wrap; align-items: center; justify-content: space-between; gap: 0 1rem }
h2 { flex: 1 1 8rem; overflow-wrap: anywhere }
h2 small { display: block; font: 0.85rem var(--font-sans); color: var(--muted-foreground) }
h2::before { content: ""; display: inline-block; width: 1.1rem; height: 4px; margin-inline-end: 0.5rem; border-radius: 2px; background: var(--route); vertical-align: middle }

.schedule :global(:is(.data-table, tr, th, td)) { background: none }
.schedule :global(tbody tr:hover) { background: var(--accent) }
.schedule :global([role="tabpanel"]) { container-type: inline-size; display: grid; grid-template-columns: minmax(0, 1fr); gap: 0.4rem; padding: 0 }

/* The table and its total share one grid, where words wrap and figures get all the room they need. */
.lines { display: grid; grid-template-columns: auto auto min-content min-content; gap: 0.4rem 1.5rem; font-size: 0.88rem }
.lines.sections { grid-template-columns: min-content auto auto auto min-content min-content; column-gap: 1rem }
.lines > :global(*) { grid-column: 1 / -1 }
.lines :global(:is(.data-table, table, thead, tbody, tr)), .total { display: grid; grid-column: 1 / -1; grid-template-columns: subgrid; margin-inline: 0; padding-inline: 0 }
.lines :global(.data-table) { container-type: normal; overflow: visible }
.lines :global(table) { font-size: inherit }
.lines :global(tr) { align-items: baseline; padding-block: 0.35rem; border-bottom: 1px solid var(--border) }
.lines :global(:is(td, th)) { height: auto; padding: 0; border: 0; box-shadow: none; white-space: normal }
.lines :global(td:is(.from, .length, .price)), .total { white-space: nowrap }
.lines :global(th button) { min-height: 1.6rem; height: auto; margin: 0; padding-inline: 0 }

.total { margin-block: 0; font-weight: 650; font-variant-numeric: tabular-nums }
.total span:first-child { grid-column: 1 / -3 }
.total span + span { text-align: end }

/* Six columns don't fit here, so each section's place and ground go on a line above its cable. */
@container (max-width: 36rem) {
  .lines, .lines.sections { grid-template-columns: auto auto min-content min-content; column-gap: 0.6rem }
  .sections :global(tr > :first-child) { justify-self: start }
  .sections :global(th:first-child button) { flex-direction: row }
  .sections :global(tr > :nth-child(2)) { grid-column: 2 / -1 }
  .lines :global(td:is(.from, .ground)) { color: var(--muted-foreground) }
}

@media (max-width: 40rem) {
  .schedule { padding-inline: 0.6rem }
  .lines { font-size: 0.78rem }
}
