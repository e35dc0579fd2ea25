.sheet { width: min(31rem, 100%); max-width: none }
.sheet[open] { display: flex; flex-direction: column; gap: 1.1rem }
.sheet > *, .sheet > :global(.listing) { flex: none; margin-block: 0 }

header { --portrait: 3.5rem; display: flex; align-items: center; gap: 0.85rem }
hgroup { display: grid; flex: 1; gap: 0.1rem; min-width: 0; overflow-wrap: anywhere }
h2, hgroup p { margin: 0 }
hgroup p { color: var(--muted-foreground); font-size: 0.8125rem }
