p, ol { margin: 0.6rem 0 0; color: var(--muted-foreground) }
ol { display: grid; gap: 0.4rem; padding: 0.75rem 1rem 0.75rem 2rem; border-radius: 10px; background: var(--muted) }
strong { color: var(--foreground) }
