nav { display: flex; gap: 0.125rem; max-width: 100%; padding: 0.25rem; border-radius: 2rem; background: var(--secondary); overflow-x: auto }
nav a { flex: 1; padding: 0.4rem 1rem; border-radius: 2rem; color: var(--muted-foreground); font-weight: 600; text-align: center; text-decoration: none; white-space: nowrap }
nav a:hover { color: var(--foreground) }
nav a[aria-current] { background: var(--card); color: var(--foreground); box-shadow: 0 1px 2px #0002 }
h1 { overflow-wrap: anywhere }

@media (width < 40rem) {
  nav { width: 100% }
  nav a { padding-inline: 0.5rem }
}
