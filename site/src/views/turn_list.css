.turn-list { display: flex; flex-direction: column; min-height: 0; padding-inline: 0.5rem }
h2 { margin: 0 0.5rem 0.25rem; font-size: 1.1rem }
ol { margin: 0; padding: 0; list-style: none; overflow-y: auto }

button { display: flex; flex-wrap: wrap; align-items: center; justify-content: start; gap: 0 0.4rem; width: 100%; padding: 0.25rem 0.5rem; border-radius: 8px; font-size: 0.85rem; line-height: 1.35; text-align: start; outline-offset: -2px }
button:hover { background: var(--muted) }
button[aria-current] { background: var(--background); box-shadow: inset 3px 0 var(--going) }

.who { margin-inline-end: auto; color: color-mix(in srgb, var(--kit) 65%, white); font-weight: 700 }
.what { width: 100%; color: var(--muted-foreground) }
