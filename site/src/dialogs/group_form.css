.kinds { display: grid; grid-template-columns: repeat(auto-fit, minmax(4rem, 1fr)); gap: 0.25rem }

.kinds label {
  position: relative;
  display: flex;
  flex-direction: column;
  align-items: center;
  gap: 0.2rem;
  padding: 0.4rem 0;
  border: 1px solid transparent;
  border-radius: 0.65rem;
  font-size: 0.75rem;
  cursor: pointer;
}
.kinds .picked { border-color: var(--ring); background: var(--selected) }
.kinds label:has(:focus-visible) { outline: 2px solid var(--ring) }

/* The hidden radio button covers its tile, so that a press anywhere on it counts. */
.kinds input {
  position: absolute;
  inset: 0;
  width: 100%;
  height: 100%;
  margin: 0;
  opacity: 0;
  cursor: pointer;
}
