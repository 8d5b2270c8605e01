.gauge {
  display: grid;
  grid-template-columns: minmax(0, 4fr) minmax(0, 3fr);
  align-items: center;
  gap: 0.75rem;
  padding: 0.4rem 1rem 0.4rem 0.4rem;
}

.dial { container-type: inline-size }
svg { display: block; width: 100%; max-height: 13.5rem; overflow: visible }
h2 { margin: 0; font-size: 1.15rem }
p { margin: 0.45rem 0 0; color: var(--muted-foreground); font-size: 0.85rem; line-height: 1.3 }

.key { display: flex; gap: 0.5rem }
.key::before { content: ""; flex: none; width: 0.8rem; height: 0.8rem; margin-top: 0.15rem; border-radius: 3px }
.staying::before { background: var(--safe) }
.going::before { background: var(--going) }

.lost { fill: #69405f }
.ruling { stroke: var(--ink); stroke-width: 0.06; opacity: 0.35 }
.major { stroke-width: 0.18 }

.preview { color: var(--ink); stroke: currentColor; stroke-width: 0.5; fill: #fff }
.preview line { stroke-dasharray: 0.9 0.6 }
.preview.unsafe { color: #f0384c }

.room { fill: var(--muted-foreground); font-size: 3px; text-anchor: middle }
.notches { fill: var(--foreground); font-size: 4.6px; font-weight: 700 }
.over .notches { fill: var(--unsafe) }

@container (width < 200px) {
  .room { font-size: 4.6px }
  .notches { font-size: 6.6px }
}

@media (46rem <= width < 62rem) {
  .gauge { grid-template-columns: minmax(0, 1fr); gap: 0.25rem; padding: 0.4rem 1rem 0.75rem }
}

/* On a phone the close-up goes beside the side view, and its legend goes under the board. */
@media (width < 46rem) {
  .gauge { display: contents }
  .dial, .legend { border-radius: var(--panel-radius); background: var(--card) }
  .dial { align-content: center; padding-inline: 0.25rem }
  .legend { padding: 0.75rem 1rem }
}
