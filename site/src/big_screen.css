.big-screen { display: grid; grid-template-rows: auto 1fr; gap: 0.5em 1.25em; min-height: 100dvh; padding: 0.75em 1.25em 1.25em; background: #160d09; color: var(--foreground) }
.banner { grid-column: 1 / -1 }
header { display: flex; flex-wrap: wrap; justify-content: space-between; align-items: baseline; gap: 0 2em; overflow-wrap: anywhere }
h1 { margin: 0; font-size: 2em; line-height: 1.4 }
h1 a { color: var(--milk); text-decoration: none }
.follow { margin: 0; color: var(--milk-muted); font-size: 1.2em }
.follow strong { color: var(--crema); font-size: 1.2em }

/* A narrow screen can be scrolled, so nothing is shrunk. */
@media (width < 60rem) {
  .big-screen :global(.fitted) { display: contents }
  .spotlight { display: grid }
}

@media (width >= 60rem) {
  .big-screen { grid-template-columns: minmax(0, 4fr) minmax(0, 3fr); font-size: min(1.2vw, 2.2dvh) }
  .big-screen.crowded { grid-template-columns: minmax(0, 2fr) minmax(0, 3fr) }
  .banner, .spotlight, .field { contain: size }

  /* A size that Fitted is only trying mustn't bring a scroll bar, which would narrow what it's measuring. */
  .big-screen { overflow: clip }
  .banner { height: 3em }
  .spotlight { font-size: 1.25em }
  .spotlight :global(.stage) { gap: 1em; padding: 1.25em }

  /* The room goes to the names, and the rows grow into any that's left below them. */
  .field :global(.wall) { grid-template-rows: auto 1fr; gap: 0.4em; padding: 0 }
  .field :global(ol) { contain: size; grid-template-columns: repeat(auto-fill, minmax(min(100%, 15.5em), 1fr)); grid-auto-rows: minmax(min-content, 5em); gap: 0.35em }
  .field :global(.tile) { align-content: center; gap: 0 0.4em; padding: 0.25em 0.6em }
  .field :global(.tile strong) { font-size: 1.3em; line-height: 1.1 }
  .field :global(.tile small) { line-height: 1.25 }

  /* A total can add a line, and the names mustn't shrink for it. */
  .field :global(.tile:has(.total)) { padding-block: 0.1em }
  .field :global(.tile:has(.total) small) { line-height: 1.15 }
}
