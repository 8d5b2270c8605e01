/* There's room for two lines of advice, so that the board doesn't jump as the words change. */
.prompt {
  display: flex;
  align-items: center;
  gap: 0.4rem;
  min-height: 5.25rem;
  padding-block: 0.4rem;
  background: color-mix(in srgb, var(--kit) 26%, var(--card));
  transition: background 0.4s;
}

[role="status"] { flex: 1 }
h2 { margin: 0; font-size: 1.4rem; line-height: 1.25 }
p { margin: 0; font-size: 0.95rem; line-height: 1.3 }
.refusal { color: #ffd27a; font-weight: 600 }

@media (width < 60rem) {
  .prompt { flex-wrap: wrap; align-content: start; gap: 0 0.2rem; min-height: 6rem; padding-inline: 0.75rem }
  [role="status"] { display: contents }
  h2 { flex: 1; font-size: 1.1rem; line-height: 1.1 }
  p { order: 1; width: 100%; font-size: 0.9rem }
}

/* A finished game has a button more, so its buttons go under the headline. */
.finished { container-type: inline-size; flex-wrap: wrap; gap: 0 0.3rem; justify-content: end }
.finished [role="status"] { display: contents }
.finished h2 { flex: 100% }
.finished p { flex: 1; order: 0; font-size: 0.85rem }

@container (width < 34rem) {
  .finished p { flex: 100% }
}

@container (width < 28rem) {
  .finished p { min-height: 2lh }
}

/* The buttons have to share a row, or Undo would drop out of it and leave its place to another. */
@container (width < 20rem) {
  button:not(.ghost) { padding-inline: 0.5rem }
}
