/* The prompt has one layout while a game goes on, and another once it's finished. They keep two of
   README.md's rules, which prompt_layout.tests measures: Undo's place is its own (rule 20), and
   the board stays put while a game goes on (rule 21). */

/* Rule 21: the least height has room for a row of buttons and two lines of advice. */
.prompt {
  container-type: inline-size;
  display: flex;
  flex-wrap: wrap;
  align-items: center;
  min-height: 5.25rem;
  padding-block: 0.4rem;
  background: color-mix(in srgb, var(--kit) 26%, var(--card));
  transition: background 0.4s;
}

/* The headline and the advice share an element, so that a screen reader announces them together.
   It has no box of its own, which lets each be placed separately among the buttons. */
[role="status"] { display: contents }

/* Rule 21: at 3.8% of the prompt's width, "She got away. Play on?" fits on one line beside three
   buttons. */
h2 { margin: 0; font-size: min(1.4rem, 3.8cqi); line-height: 1.25 }
p { align-content: center; margin: 0 }
.refusal { color: #ffd27a; font-weight: 600 }

/* While a game goes on, the buttons are beside the headline, which pushes Undo to the row's end
   (rule 20). `order` puts the advice under them all, so it has the whole width however many buttons
   there are, and it always takes the height of two lines (rule 21). 1.1875rem is 19 pixels, so
   that height is a whole 38 at either size of text, with nothing to round. */
.going-on { column-gap: 0.4rem }
.going-on h2 { flex: 1 }
.going-on p { order: 1; width: 100%; min-height: 2lh; font-size: 0.95rem; line-height: 1.1875rem }

/* A finished game has wider buttons, so they go under the headline and beside the advice. They keep
   to the row's end (rule 20). */
.finished { justify-content: end; column-gap: 0.3rem }
.finished h2 { flex: 100% }
.finished p { flex: 1; font-size: 0.85rem; line-height: 1.3 }

/* The width limits, from the widest down. The first is the window's, and the rest the prompt's. */

/* Rule 21: the headline may need two lines here, so it's smaller and the least height is greater. */
@media (width < 60rem) {
  .prompt { align-content: start; min-height: 6rem; padding-inline: 0.75rem }
  h2 { font-size: 1.1rem; line-height: 1.1 }
  p { align-content: start }
  .going-on { column-gap: 0.2rem }
  .going-on p { font-size: 0.9rem }
}

/* Pressing a try in the list after a loss brings up the longest advice, and mustn't move that list.
   Beside the buttons it would need more than two lines here, so it gets a row of its own. */
@container (width < 34rem) {
  .finished p { flex: 100% }
}

/* Here that advice needs two lines even in its own row, so there's always room for them. */
@container (width < 28rem) {
  .finished p { min-height: 2lh }
}

/* Rule 21: Try again takes two lines, so that the headline beside it needs no more than two. */
@container (width < 26rem) {
  .going-on .primary { width: min-content; padding-inline: 0.5rem; line-height: 1; white-space: normal }
}

/* Rule 20: the buttons have to share a row, or Undo would drop out and leave its place to another. */
@container (width < 20rem) {
  button:not(.ghost) { padding-inline: 0.5rem }
}
