/* A side column always has room for a portrait with "Choose a tank" beside it. */
.stages {
  display: grid;
  grid-template-columns: minmax(15.5rem, 1fr) minmax(0, 2.1fr) minmax(15.5rem, 1fr);
  gap: 1rem;
}

.stage {
  --stage-padding: 0.85rem;
  display: flex;
  flex-direction: column;
  gap: 0.6rem;
  padding: var(--stage-padding);
  border-radius: 1rem;
  background: var(--well);
}

h2 { margin: 0 0.25rem; font-size: 0.95rem }
.count { margin-inline-start: 0.25rem; color: var(--muted-foreground); font-weight: 500 }
.hint { margin: -0.5rem 0.25rem 0; color: var(--muted-foreground); font-size: 0.8125rem }

.cards {
  display: flex;
  flex: 1;
  flex-direction: column;
  gap: 0.5rem;
  min-height: 3rem;
  margin: 0;
  padding: 0;
}

.cards > :global(li) {
  display: flex;
  gap: 0.2rem;
  padding: 0.7rem 0.8rem 0.7rem 0.2rem;
  border: 1px solid var(--border);
  border-radius: 0.75rem;
  background: var(--card);
}

@media (width < 56rem) {
  .stages { grid-template-columns: minmax(0, 1fr) }
}
