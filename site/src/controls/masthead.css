.masthead { display: flex; flex-wrap: wrap; align-items: center; gap: 0.5rem 1.5rem; margin-bottom: 0.75rem }
.masthead hgroup { display: flex; flex-wrap: wrap; align-items: baseline; gap: 0 1rem; margin-inline-end: auto }
.masthead h1 { font-size: 1.65rem; letter-spacing: 0 }
.masthead p { margin: 0; color: var(--muted-foreground) }
.actions { display: flex; flex-wrap: wrap; align-items: center; gap: 0.15rem }

.choice { display: grid; padding-block: 0.15rem }
.choice small { color: var(--muted-foreground) }
.sea-name { max-width: 11rem; overflow: hidden; text-overflow: ellipsis; white-space: nowrap }

@media (max-width: 78rem) {
  .masthead p { display: none }
}

@media (max-width: 40rem) {
  .actions { width: 100%; flex-wrap: nowrap; justify-content: space-between; gap: 0 }
  .actions > :global(button) { min-width: 0; padding-inline: 0.45rem }
}
