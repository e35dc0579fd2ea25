.effects {
  display: grid;
  gap: 0.5rem;
  padding: 0.75rem 0.9rem;
  border-radius: 0.75rem;
  background: var(--well);
}
h3 { margin: 0; color: var(--muted-foreground); font-size: 0.8125rem }
p { margin: 0 }
ul { display: grid; gap: 0.5rem; margin: 0; padding: 0 }
li {
  --portrait: 2.25rem;
  display: flex;
  flex-wrap: wrap;
  align-items: center;
  justify-content: end;
  gap: 0.2rem 0.65rem;
  margin: 0;
}
li > div { display: grid; flex: 1 7rem; min-width: 0; line-height: 1.3; overflow-wrap: anywhere }
small { color: var(--muted-foreground) }
.costs { display: grid; justify-items: end; gap: 0.2rem }
.water-change {
  --portrait: 2.25rem;
  display: flex;
  align-items: center;
  gap: 0.65rem;
  line-height: 1.3;
  overflow-wrap: anywhere;
}
