ul { margin: 0.3rem 0 0; padding: 0; list-style: none; outline: none }
li { display: grid; grid-template-columns: auto minmax(0, 1fr) auto auto auto; align-items: center; gap: 0 0.15rem; min-height: 2rem }
p { margin: 0.3rem 0 0 }

.kind { display: flex; color: var(--kind); margin-inline-end: 0.15rem }
.exposure { padding: 0.1rem 0.45rem; border-radius: 1rem; font-size: 0.78rem; white-space: nowrap }
.touches-neither { color: var(--muted-foreground) }
.touches-main { color: light-dark(#6b5200, #ffd447); background: #ffd4471f }
.touches-backup { color: light-dark(#21344d, #f4f8ff); background: #f4f8ff1f }
.touches-both { color: #210604; background: #ff8574; font-weight: 650 }
.advice, .corner { grid-column: 2 / -1; padding: 0 0.35rem 0.35rem; color: var(--muted-foreground) }

.hazard-name { width: 100%; min-height: 0; height: 1.8rem; padding: 0 0.35rem; border-color: transparent; background: none; box-shadow: none; text-overflow: ellipsis }
.hazard-name:is(:hover, :focus) { border-color: var(--border) }

header { display: flex; align-items: baseline; justify-content: space-between }
header small { display: flex; align-items: center; gap: 0.25rem; color: var(--muted-foreground) }
.strike { color: #ffd447 }
.strike[aria-pressed="true"] { color: #210604; background: #ffd447 }
