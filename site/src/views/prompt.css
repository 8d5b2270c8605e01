/* There's room for a row of buttons and two lines of advice, so that the board doesn't jump as the
   words change. The advice has the whole width, however many buttons there are. */
.prompt {
  container-type: inline-size;
  display: flex;
  flex-wrap: wrap;
  align-items: center;
  gap: 0 0.4rem;
  min-height: 5.25rem;
  padding-block: 0.4rem;
  background: color-mix(in srgb, var(--kit) 26%, var(--card));
  transition: background 0.4s;
}

[role="status"] { display: contents }
h2 { flex: 1; margin: 0; font-size: min(1.4rem, 3.8cqi); line-height: 1.25 }
p { order: 1; align-content: center; width: 100%; min-height: 2lh; margin: 0; font-size: 0.95rem; line-height: 1.1875rem }
.refusal { color: #ffd27a; font-weight: 600 }

@media (width < 60rem) {
  .prompt { align-content: start; gap: 0 0.2rem; min-height: 6rem; padding-inline: 0.75rem }
  h2 { font-size: 1.1rem; line-height: 1.1 }
  p { align-content: start; font-size: 0.9rem }
}

/* Try again takes two lines, so that the headline beside it needs no more than two. */
@container (width < 26rem) {
  .prompt:not(.finished) .primary { width: min-content; padding-inline: 0.5rem; line-height: 1; white-space: normal }
}

/* A finished game has a button more, so its buttons go under the headline. */
.finished { gap: 0 0.3rem; justify-content: end }
.finished h2 { flex: 100% }
.finished p { flex: 1; order: 0; min-height: 0; font-size: 0.85rem; line-height: 1.3 }

@container (width < 34rem) {
  .finished p { flex: 100% }
}

@container (width < 28rem) {
  .finished p { min-height: 2lh }
}

/* The buttons have to share a row, or Undo would drop out of it and leave its place to another. */
@container (width < 20rem) {
  button:not(.ghost) { padding-inline: 0.5rem }
}
