/*
 * These numbers are in the picture's units. Only CSS knows how small the picture is, so it places
 * the bubble. The picture gives its --room across, a --zoom for the balloon, and the side of the
 * square in its top left --corner that has to stay clear.
 */
.bubble {
  --reach: calc(var(--half) * var(--zoom));
  --top: calc(var(--y) - 10 - 32 * var(--zoom));

  /* Below the corner the limit eases off, so that the bubble doesn't jump as the platform swings. */
  --least: max(4, var(--corner) - 4 * max(0, var(--top) - var(--corner)));
  --middle: clamp(var(--least) + var(--reach), var(--x), var(--room) - 4 - var(--reach));

  /* The tail starts under the balloon, and leans as far toward the speaker as the corner allows. */
  --root: max(var(--x), var(--least) + 20);
  --tip: max(var(--x), var(--corner) + 16 - 4 * max(0, var(--y) - 24 - var(--corner)));
}

.tail { transform: matrix(1, 0, calc((var(--tip) - var(--root)) / 24), 1, var(--tip), var(--y)) }
.balloon { transform: matrix(var(--zoom), 0, 0, var(--zoom), var(--middle), calc(var(--y) - 10)) }
