.guarded :global([data-stage="cleared"]) { min-height: var(--cleared-height) }

/* Cleared's list reaches out over the column's padding and hint, so that it's the nearest to a card
   anywhere over the column. It stops short of the top, so that just above that, a stacked
   Observation's list is the nearer. */
.guarded :global([data-stage="cleared"] .cards) {
  box-sizing: content-box;
  margin: -2.25rem calc(-1 * var(--stage-padding)) calc(-1 * var(--stage-padding));
  padding: 2.25rem var(--stage-padding) var(--stage-padding);
}
.guarded :global([data-stage="cleared"] > :is(h2, .hint)) { position: relative }
