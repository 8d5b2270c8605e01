.shuffles { columns: 2 22rem; column-gap: 1.25rem }
.shuffles section { padding-top: 0.6rem; break-inside: avoid }

h2 { margin: 0; font-size: 1.1rem }
h3 { margin: 0 0 0.2rem; border-bottom: 1px solid var(--border); font-size: 0.9rem; line-height: 1.7 }
p, button { margin: 0; color: var(--muted-foreground); font-size: 0.85rem }

button { display: flex; flex-wrap: wrap; justify-content: start; gap: 0 0.5rem; width: 100%; padding-block: 0.25rem; text-align: start }
button:hover { color: var(--foreground) }
strong { margin-inline-start: auto; color: var(--unsafe); white-space: nowrap }
