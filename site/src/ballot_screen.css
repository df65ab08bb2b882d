.ballot { --latte-size: 10rem; display: grid; justify-items: center; gap: 1rem; width: min(100%, 36rem); margin-inline: auto; padding-block: 1.5rem; text-align: center; overflow-wrap: anywhere }
h2, p { margin: 0 }
h2 { font: 700 1.6rem/1.15 var(--font-heading) }
.note { text-align: center }

.cups { display: grid; grid-template-columns: 1fr 1fr; gap: 0.75rem; width: 100% }
.pick { --latte-size: min(28vw, 10rem); display: grid; justify-items: center; gap: 0.5rem; height: auto; padding: 1.25rem 0.5rem; border: 2px solid var(--border); border-radius: 1rem; font-size: 1.15rem; font-weight: 700 }
.pick[aria-pressed=true] { --saucer: var(--crema); border-color: var(--life); background: var(--selected) }
.lock { width: 100%; min-height: 3.25rem; font-size: 1.1rem }

.sealed { display: grid; place-items: center; width: 5rem; height: 5rem; border-radius: 50%; background: var(--success-soft); color: var(--success) }
.sealed :global(svg) { width: 2.5rem; height: 2.5rem }
