.hero { --saucer: #ffffff1c; --latte-size: clamp(5.5rem, 12vw, 9.5rem); display: flex; flex-wrap: wrap; justify-content: space-between; align-items: center; gap: 1.5rem; margin-block-end: 2rem; padding: clamp(1.25rem, 4vw, 3rem); border-radius: 1.25rem; background: var(--stage); color: var(--milk) }
.hero > :first-child { flex: 1 1 18rem; max-width: 30rem }
.hero h1 { color: inherit; font-size: clamp(2.1rem, 5vw, 3.25rem); line-height: 1.05 }
.hero p { margin-block-start: 0.75rem; color: var(--milk-muted); font-size: 1.1rem }
.flight { display: flex; gap: 0.5rem }

section { border-color: var(--border) }
h2 { font: 700 1.4rem var(--font-heading) }

.listings { display: grid; grid-template-columns: repeat(auto-fill, minmax(min(100%, 18rem), 1fr)); gap: 1rem; padding: 0; list-style: none }
.listing { position: relative; display: grid; gap: 0.25rem; align-content: start; margin: 0; overflow-wrap: anywhere }
.listing:hover { border-color: var(--life) }
.listing h3 { margin: 0; font: 700 1.3rem/1.2 var(--font-heading) }
.listing p { margin: 0 0 0.5rem }
.listing a { color: inherit; text-decoration: none }
.listing a::after { content: ""; position: absolute; inset: 0 }
.winner { display: flex; align-items: center; gap: 0.4rem; color: var(--primary-text); font-weight: 600 }

.steps { display: grid; grid-template-columns: repeat(auto-fit, minmax(min(100%, 16rem), 1fr)); gap: 1.5rem; padding: 0; color: var(--muted-foreground); list-style: none; counter-reset: step }
.steps li { margin: 0; counter-increment: step }
.steps strong { display: block; color: var(--foreground) }
.steps strong::before { content: counter(step) ". "; color: var(--primary-text) }
