/* The inset is the margin that the board's drawing leaves around its squares. */
.targets {
  position: absolute;
  inset: calc(100% * 40 / 580) calc(100% * 25 / 750);
  display: grid;
  grid-template: repeat(5, minmax(0, 1fr)) / repeat(7, minmax(0, 1fr));
}

.square {
  all: unset;
  position: relative;
  display: grid;
  place-items: center;
  margin: 0.3cqw;
  border-radius: 2cqw;
  font-size: max(4cqw, 17px);
  cursor: pointer;
  touch-action: manipulation;
}

.square:focus-visible { outline: 3px solid var(--ink) }
.square:hover .disc { scale: 1.15 }

.disc {
  display: flex;
  align-items: center;
  gap: 0.2em;
  padding: 0.35em;
  border: 2px solid #fff;
  border-radius: 2em;
  background: #178553;
  color: #fff;
  box-shadow: 0 0 0.3em #0005;
  transition: scale 0.12s;
  animation: appear 0.25s ease-out;
}

.lurching .unsafe .disc { opacity: 0 }
.disc :global(svg) { width: 1em; height: 1em; stroke-width: 3 }
.to-left { rotate: -90deg }
.to-right { rotate: 90deg }
.to-drop { rotate: 180deg }

/* This keeps to the top of the climber's square, clear of their weight. */
.mouthful { position: absolute; top: 0; padding-inline: 0.9em; font-size: 0.62em; font-weight: 700; line-height: 1 }
.unsafe .disc { border-color: #c22f3e; background: #ffe4e0; color: #c22f3e; box-shadow: none }
:is(.dead-end, .back) .disc { border: 2px dashed #7d6a55; background: none; color: #6b5844; box-shadow: none }
small { position: absolute; bottom: 0; color: #6b5844; font-size: 0.5em; line-height: 1.2; white-space: nowrap }

.reachable { box-shadow: inset 0 0 0 0.55cqw var(--kit); animation: appear 0.25s ease-out }
.reachable.useless { box-shadow: inset 0 0 0 0.3cqw #9d8c78 }
.reachable:hover, .reachable[aria-pressed="true"] { background: color-mix(in srgb, var(--kit) 25%, transparent) }
.targets:has([aria-pressed="true"]) [aria-pressed="false"]:not(:hover, :focus-visible) { opacity: 0.35 }

.hinted { outline: 0.6cqw solid #8b45e0; animation: beckon 0.7s ease-in-out infinite alternate }

@keyframes beckon {
  to { scale: 0.9 }
}

@keyframes appear {
  from { scale: 0.6; opacity: 0 }
}
