.notices { position: sticky; top: 0; z-index: 5; max-height: 35dvh; overflow-y: auto; background: var(--background); outline: none }
.notice { display: flex; flex-wrap: wrap; align-items: center; justify-content: end; gap: 0.4rem; margin-bottom: 0.75rem }
p { flex: 1 1 16rem; margin: 0; overflow-wrap: anywhere }
