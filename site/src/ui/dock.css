.dock {
  display: flex;
  flex-wrap: wrap;
  justify-content: center;
  gap: 0.5rem 1.8rem;
  padding: 0.6rem 1rem 0.8rem;
  user-select: none;
}

section {
  display: grid;
  grid-template-rows: auto 1fr;
  grid-template-columns: repeat(var(--across), var(--tile-width, 4.4rem));
  gap: 0.35rem;
}

h2 {
  grid-column: 1 / -1;
  margin: 0;
  color: var(--faint);
  font-size: 0.75rem;
  font-weight: 700;
  letter-spacing: 0.06em;
  text-transform: uppercase;
}

button {
  display: flex;
  flex-direction: column;
  gap: 0.15rem;
  height: auto;
  min-width: 0;
  min-height: 4.9rem;
  padding: 0.3rem;
  border: 0;
  color: var(--cream);
  background: var(--panel);
  font-size: 0.85rem;
  font-weight: 700;
  line-height: 1.1;
  touch-action: manipulation;
}

button:hover:enabled { background: var(--panel-lit); }
button :global(svg) { width: 1.6rem; height: 1.6rem; }

.go { --across: 3; }
