/* The buttons come first, so that they stay under a finger as the words change. */
.commentary {
  min-height: 8.75rem;
  padding-block: 0.5rem 0.4rem;
  background: color-mix(in srgb, var(--kit) 26%, var(--card));
  transition: background 0.4s;
}

.stepper { display: flex; gap: 0.3rem; margin-bottom: 0.3rem }
.play-on, .done { margin-inline-start: auto }
h2 { margin: 0; font-size: 1.2rem; line-height: 1.3 }
p { margin: 0; font-size: 0.9rem; line-height: 1.3 }

/* These are the key to the arrows on the board. */
:is(.played, .better)::before { content: ""; display: inline-block; width: 0.9rem; height: 0.7rem; margin-inline-end: 0.3rem; background: var(--kit); clip-path: polygon(0 30%, 50% 30%, 50% 0, 100% 50%, 50% 100%, 50% 70%, 0 70%) }
p.better::before { background: var(--better) }

.notice { color: #ffd27a }

/* The verdict goes beside the heading, if there's room. */
[role="status"] { display: flex; flex-wrap: wrap; align-items: center; gap: 0 0.5rem }
p:not(.verdict) { width: 100% }

@media (width < 60rem) {
  .commentary { min-height: 10rem; padding-inline: 0.6rem }
  .stepper button { padding-inline: 0.5rem; font-size: 0.85rem }
  .stepper button:has(span) { min-width: 2.5rem }
  .stepper span { display: none }
  h2 { font-size: 1.05rem }
  p { font-size: 0.85rem; line-height: 1.25 }
}
