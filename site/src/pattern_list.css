.patterns { display: grid; grid-template-columns: repeat(auto-fill, minmax(6.5rem, 1fr)); gap: 0.5rem; padding: 0; list-style: none }
.pattern { --latte-size: 5rem; position: relative; display: grid; gap: 0.25rem; place-content: start center; justify-items: center; padding: 0.75rem 0.25rem 0.5rem; border-radius: var(--radius); background: var(--muted); text-align: center; overflow-wrap: anywhere }
.pattern button { position: absolute; inset-block-start: 0; inset-inline-end: 0 }
