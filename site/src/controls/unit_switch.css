.unit-switch { grid-column: 1 / -1; margin-bottom: -0.4rem }
button { min-width: 3.2rem }
.segmented { background: var(--card); border: 1px solid var(--border) }
button[aria-pressed="true"] { background: var(--chosen); box-shadow: inset 0 0 0 1px #7fd3ea; font-weight: 650 }
