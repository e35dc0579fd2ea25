.sheet { width: min(31rem, 100%); max-width: none }
.sheet[open] { display: flex; flex-direction: column; gap: 1.1rem }
.sheet > * { flex: none; margin-block: 0 }

header { --portrait: 3.5rem; display: flex; align-items: center; gap: 0.85rem }
hgroup { display: grid; flex: 1; gap: 0.1rem; min-width: 0; overflow-wrap: anywhere }
h2, hgroup p { margin: 0 }
hgroup p, small { color: var(--muted-foreground); font-size: 0.8125rem }
h3 { margin: 0 0 0.6rem; font-size: 0.9rem }
section { padding-top: 1rem; border-top: 1px solid var(--border) }

ol, ul { display: grid; gap: 0.5rem; margin: 0; padding: 0 }
li { display: flex; align-items: center; gap: 0.75rem; margin: 0 }
li > div { display: grid; flex: 1; min-width: 0; line-height: 1.35; overflow-wrap: anywhere }

.chain { gap: 1.5rem }
.chain li { position: relative }
.chain li + li::before {
  content: "↓";
  position: absolute;
  bottom: 100%;
  width: 2.75rem;
  color: var(--destructive);
  font-weight: 700;
  line-height: 1.5rem;
  text-align: center;
}
