@import "stet/look";

@palette { color: #3aa6c4 }

/* The page is dark on a screen, like a chart table at night. The light colors are for paper. */
:root {
  --background: light-dark(#fff, #07111f);
  --muted-foreground: light-dark(#4b5b70, #9db0c6);
  --card: light-dark(#fff, #0e1b2d);
  --muted: light-dark(#f1f5f9, #16273e);
  --accent: light-dark(#f1f5f9, #16273e);
  --popover: light-dark(#fff, #122238);
  --border: light-dark(#d5dde7, #21344d);
  --font-size: 15px;
  --font-heading: "Iowan Old Style", "Palatino Linotype", Palatino, Georgia, serif;
  --chosen: light-dark(#dcebf7, #1a3450);
  --safe: light-dark(#0a7040, #6ee7a8);
  --cut: light-dark(#b3261e, #ff8574);
  --protected: #5fe39a;
  --trench: #b39671;
  color-scheme: dark;
}

/* These classes give an element and all that's in it the color of a route, or of a kind of hazard. */
.main { --route: #ffd447 }
.backup { --route: #f4f8ff }
.kind-anchorage { --kind: #ff9d42 }
.kind-trawling { --kind: #c49bff }
.kind-landslide { --kind: #ff6b5e }
.kind-fault { --kind: #ff6fc8 }

/* Heavier armor is warmer and brighter. */
.armor-lightweight { --armor: #4f86c6 }
.armor-light { --armor: #4fc1c9 }
.armor-single { --armor: #b5dd7a }
.armor-double { --armor: #ffb25e }
.armor-rock { --armor: #ff7a7a }
.swatch::before { content: ""; display: inline-block; width: 0.7rem; height: 0.7rem; margin-inline-end: 0.45rem; border-radius: 2px; background: var(--armor) }
.burial.swatch::before { height: 0.25rem; vertical-align: middle; background: var(--trench) }

.page { max-width: 110rem; margin-inline: auto; padding: 0.75rem 1.25rem 3rem }


main { display: grid; grid-template-columns: minmax(0, 1fr) 23rem; gap: 1rem; align-items: start }
.schedules { grid-column: 1 / -1; display: grid; grid-template-columns: repeat(auto-fit, minmax(min(36rem, 100%), 1fr)); gap: 1rem; align-items: start }
.chart-room { container-type: inline-size; position: relative; overflow: hidden; border: 1px solid var(--border); border-radius: 10px; background: var(--card) }
#stage { position: relative; scroll-margin: 1rem }
/* The frame's buttons make it glide, and it would lag behind a pinch that it isn't following itself. */
#stage .zoomable-picture:has(> .pinched) { transition: none }
aside { display: grid; gap: 0.75rem; grid-template-columns: minmax(0, 1fr) }
aside > section, .panel { padding: 0.85rem 1rem; border: 1px solid var(--border); border-radius: 10px; background: var(--card) }
.toasts { --toasts-inset: auto auto 1rem 1rem }

h2 { font-size: 1.08rem; letter-spacing: 0 }
.page svg:not(#chart, #chart *, .profile) { width: 1.1em; height: 1.1em; flex: none }


@media (max-width: 62rem) {
  main { grid-template-columns: minmax(0, 1fr) }
}

@media (max-width: 40rem) {
  .page { padding-inline: 0.6rem }
}

@media (prefers-reduced-motion: reduce) {
  *, ::before { animation: none !important }
}
