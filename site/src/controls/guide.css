.guide { width: min(44rem, 100% - 1.5rem); max-width: none }
header { display: flex; align-items: center; justify-content: space-between }
h2 { font-size: 1.45rem }
h3 { font-size: 1.08rem }
ul { padding-inline-start: 1.2rem }

.guide :global(:is(.data-table, tr, th, td)) { background: none }
.guide :global(.data-table) { flex: none }
.guide :global(td) { height: auto; padding-block: 0.3rem; white-space: normal }
