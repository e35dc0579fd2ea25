.group { display: flex; flex: 1; align-items: start; gap: 0.75rem; min-width: 0 }
.body { display: grid; flex: 1; gap: 0.25rem; min-width: 0 }
header { display: flex; flex-wrap: wrap; align-items: center; gap: 0.1rem 0.5rem }
h3 { margin: 0; font-size: 1rem; overflow-wrap: anywhere }
h3 button {
  color: inherit;
  font: inherit;
  text-align: start;
  text-decoration: none;
  white-space: normal;
}
.group:hover h3 button { text-decoration: underline }
.place, .reason, .tally { color: var(--muted-foreground); font-size: 0.8125rem }
.reason { margin: 0; overflow-wrap: anywhere }

.portrait {
  display: grid;
  flex: none;
  place-items: center;
  width: var(--portrait, 2.75rem);
  height: var(--portrait, 2.75rem);
  border-radius: 30%;
  background: var(--water);
}
.portrait :global(svg) { width: 74%; height: 74% }

.badge { border: 0; background: var(--tone-soft); color: var(--tone); font-weight: 600 }

.clock { display: flex; flex-wrap: wrap; align-items: center; gap: 0.2rem 0.75rem }
.bar { display: flex; flex: 1 1 10rem; height: 0.55rem }
.bar.notched { gap: 2px }
.bar span { flex: 1; background: var(--accent); transition: background 0.5s }
.bar.notched span { border-radius: 1.5px }
.bar .served { background: var(--tone-mark) }
.tally { min-width: 5.4rem; font-variant-numeric: tabular-nums }
.outlook { min-width: 8.6rem; margin-inline-start: auto; font-size: 0.8125rem; text-align: end }

.next { display: flex; gap: 0.5rem; margin-top: 0.15rem }
.next:empty { display: none }

/* On a wide card, the buttons sit beside the name. From 56rem, the columns share the window. */
@media (40rem <= width < 56rem) or (width >= 64rem) {
  .body:has(.clock) { grid-template-columns: minmax(0, 1fr) auto }
  .body:has(.clock) .next { grid-area: 1 / 2 / 3; align-self: start }
  .reason { grid-column: 1 }
  .body .clock { grid-column: 1 / -1 }
}

@media (width < 40rem) or (56rem <= width < 64rem) {
  .bar { flex-basis: 100%; margin-top: 0.2rem }
  .tally, .outlook { min-width: 0 }
}
.water { color: #e3d26f }
.water :global(svg) { width: 58%; height: 58% }
