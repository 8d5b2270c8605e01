@import "stet/look";

@palette { color: #f6a13d }

:root {
  --font-heading: "Iowan Old Style", "Palatino Linotype", Georgia, serif;
  --panel-radius: 16px;
  --ink: #2b2140;
  --safe: #8fdcab;
  --going: #ffc44d;
  --unsafe: #ff8f8f;
  --better: #2fbf71;
}

/* It's always just before sunrise here, whatever the device prefers. */
html, body { background: #1e1830 }

.page {
  --background: #1e1830;
  --foreground: #fff3e2;
  --card: #2d2545;
  --popover: #2d2545;
  --muted: #3a3058;
  --accent: #3a3058;
  --secondary: #3a3058;
  --muted-foreground: #c5b9dc;
  --border: #4d4270;
  --input: #9185b5;
}

.red { --kit: #ee5a48; --skin: #ffd2ab }
.blue { --kit: #4596ec; --skin: #d69a6a }

.inked { stroke: var(--ink); stroke-width: 2.2; stroke-linecap: round; stroke-linejoin: round }
.kit { fill: var(--kit) }
.skin { fill: var(--skin); transition: fill 0.6s }
.mood-queasy .skin { fill: #b5d67e }

/* The page is no wider than lets the whole board fit in the window's height. */
.page {
  max-width: clamp(60rem, 236dvh - 36rem, 92rem);
  margin-inline: auto;
  padding: 0 1rem 1rem;
}

.masthead { display: flex; align-items: center; gap: 0.25rem; padding-block: 0.6rem }
.masthead hgroup { display: flex; flex: 1; flex-flow: row wrap; align-items: baseline; gap: 0 1rem }
.masthead nav { display: flex }
.masthead p { margin: 0; color: var(--muted-foreground); font-size: 0.9rem }
.masthead h1 { margin: 0; font-size: clamp(1.5rem, 3vw, 1.9rem); font-style: italic }

.table { display: grid; grid-template-columns: minmax(0, 6fr) minmax(0, 7fr); gap: 0.75rem; align-items: start }
.watching, .playing { display: grid; grid-template-columns: minmax(0, 1fr); gap: 0.75rem }
.watching { position: sticky; top: 0.75rem }
.panel { padding: 0.75rem 1rem; border-radius: var(--panel-radius); background: var(--card) }

.tile {
  display: flex;
  justify-content: start;
  gap: 0.75rem;
  height: auto;
  padding: 0.6rem;
  border: 1px solid var(--border);
  background: var(--muted);
  text-align: start;
  white-space: normal;
}

.tile:hover { border-color: var(--going) }
.conquered { color: var(--safe); white-space: nowrap }
.tile small { display: block; color: var(--muted-foreground); font-weight: 400 }

/* While looking back, the side view and the close-up share a row, and leave the rest to the turns. */
@media (width >= 46rem) {
  .looking-back .watching { grid-template: auto minmax(0, 1fr) / repeat(2, minmax(0, 1fr)); max-height: calc(100dvh - 4.5rem) }
  .looking-back .gauge { grid-template-columns: minmax(0, 1fr); padding: 0.4rem }
  .looking-back .legend { display: none }
  .turn-list { grid-column: span 2 }
}

@media (width < 46rem) {
  .page { padding-inline: 0.5rem }
  .masthead { flex-direction: column; align-items: stretch; gap: 0; padding-block: 0.3rem 0.15rem }
  .masthead hgroup { justify-content: center }
  .masthead nav { flex-wrap: wrap }
  .masthead nav button:not(.icon) { flex: auto; padding-inline: 0 }

  /* The side view and the close-up share a row, so that the prompt and the board fit under them. */
  .table { display: flex; flex-wrap: wrap; align-items: stretch; justify-content: center; gap: 0.5rem }
  .watching, .playing { display: contents }
  .side-view, .dial { width: calc(50% - 0.25rem) }
  .prompt, .commentary, .board, .legend, .inquest, .turn-list, .climbers { width: 100% }
  .turn-list { order: 1 }
  .legend, .climbers { order: 2 }

  /* Nothing on the board is pressed while looking back, so it can give up room to the commentary. */
  .looking-back .masthead p { display: none }
  .looking-back .board { width: min(100%, max(20rem, 48svh)) }

  /* After a loss the board stays in sight to act out each try, and leaves the list half the window. */
  html:has(.inquest) { scroll-padding-top: 50svh }
  .table:has(.inquest) .board { position: sticky; top: 0; z-index: 1; width: min(100%, 64svh) }
}

@media (prefers-reduced-motion: reduce) {
  *, ::before { animation: none !important; transition: none !important }
}
