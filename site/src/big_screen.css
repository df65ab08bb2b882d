.big-screen { display: grid; grid-template-rows: auto 1fr; gap: 1em 1.5em; min-height: 100dvh; padding: 1.25em 1.5em 1.5em; background: #160d09; color: var(--foreground) }
h1 { grid-column: 1 / -1; margin: 0; font-size: 2em; overflow-wrap: anywhere }
h1 a { color: var(--milk); text-decoration: none }
.spotlight { display: grid }

@media (width >= 60rem) {
  .big-screen { grid-template-columns: minmax(0, 4fr) minmax(0, 3fr); font-size: min(1.2vw, 2.2dvh) }
  .big-screen.crowded { grid-template-columns: minmax(0, 1fr) minmax(0, 1fr) }
  .spotlight { font-size: 1.25em }
  .crowded .spotlight { font-size: 1.1em }
  .spotlight:has(:global(.champion)) { font-size: 1em }
  .field { container-type: size }
  .fitted { font-size: min(1em, 100cqw / var(--wall-width), 100cqh / var(--wall-height)) }
}
