.schedule { display: grid; grid-template-columns: minmax(0, 1fr); gap: 0.4rem; align-content: start; min-height: 27rem }
header { display: flex; flex-wrap: wrap; align-items: center; justify-content: space-between; gap: 0 1rem }
h2::before { content: ""; display: inline-block; width: 1.1rem; height: 4px; margin-inline-end: 0.5rem; border-radius: 2px; background: var(--route); vertical-align: middle }

.schedule :global(table) { font-size: 0.88rem; white-space: nowrap }
.schedule :global(:is(.data-table, tr, th, td)) { background: none }
.schedule :global(tbody tr:hover) { background: var(--accent) }
.schedule :global(td) { height: auto; padding-block: 0.35rem }
.schedule :global(:is(td, th).price) { width: 7.5rem }
.schedule :global([role="tabpanel"]) { display: grid; grid-template-columns: minmax(0, 1fr); gap: 0.4rem; padding: 0 }

.total { display: grid; grid-template-columns: 1fr auto 7.5rem; margin: 0; font-size: 0.88rem; font-weight: 650; font-variant-numeric: tabular-nums }
.total span:nth-child(2) { padding-inline-end: 0.8rem }
.total span + span { text-align: end }

@media (max-width: 40rem) {
  .schedule { padding-inline: 0.6rem }
  .schedule :global(table), .total { font-size: 0.78rem }
  .schedule :global(:is(td, th)) { padding-inline: 0.2rem }
  .schedule :global(:is(td, th).price) { width: 5.2rem }
  .total { grid-template-columns: 1fr auto 5.2rem }
  .total span:nth-child(2) { padding-inline-end: 0.2rem }
}
