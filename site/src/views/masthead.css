.masthead { display: flex; flex-wrap: wrap; align-items: center; gap: 0.75rem }
hgroup { display: grid; flex: 1; gap: 0; min-width: 9rem }
h1 { margin: 0; font-size: 1.3rem }
hgroup p { margin: 0; color: var(--muted-foreground); font-size: 0.875rem }

.tools { display: flex }
.entries { display: flex; gap: 0.5rem }
.entries button:not(.primary) { border: 1px solid var(--border); background: var(--card) }
.entries button:not(.primary):hover { background: var(--selected) }

@media (width < 62rem) {
  .entries { display: grid; grid-template-columns: repeat(4, 1fr); width: 100% }
}

@media (width < 40rem) {
  .masthead { --portrait: 2.25rem; gap: 0.6rem }
  h1 { font-size: 1.1rem }
  hgroup p { font-size: 0.75rem }
  .entries { grid-template-columns: 1fr 1fr }
}

.alert { display: grid; gap: 0.5rem; margin-bottom: 0.75rem }
.alert p { margin: 0 }
.sample { margin: 0; color: var(--muted-foreground); font-size: 0.875rem }
.sample button { font-size: inherit }

/* Where there's room, the notice sits at the far end of the row of tabs. */
@media (width >= 48rem) {
  .sample { position: absolute; inset: 0.45rem 0 auto auto; z-index: 1 }
}
