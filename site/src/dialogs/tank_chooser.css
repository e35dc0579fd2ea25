.choices {
  display: grid;
  gap: 0.35rem;
  max-height: 54dvh;
  margin: -3px;
  padding: 3px;
  overflow-y: auto;
}

.choice {
  display: flex;
  align-items: center;
  gap: 0.7rem;
  padding: 0.5rem 0.75rem;
  border: 1px solid var(--border);
  border-radius: 0.65rem;
  cursor: pointer;
}
.choice:hover { background: var(--muted) }
.choice.picked { border-color: var(--ring); background: var(--selected) }

.about { display: grid; flex: 1; min-width: 0; line-height: 1.35; overflow-wrap: anywhere }
small { color: var(--muted-foreground); font-weight: 400 }
.other { color: var(--foreground) }

/* This brings the whole row into view when its button gets the focus. */
.choice input { scroll-margin-block: 2.5rem }
