.dock {
  display: flex;
  flex-wrap: wrap;
  justify-content: center;
  gap: 0.5rem 1.8rem;
  padding: 0.6rem 1rem 0.8rem;
  user-select: none;
}

section {
  display: grid;
  grid-template-rows: auto minmax(5.7rem, 1fr);
  grid-template-columns: repeat(var(--across), var(--tile-width, 4.4rem));
  gap: 0.35rem;
}

h2 {
  grid-column: 1 / -1;
  margin: 0;
  color: var(--faint);
  font-size: 0.75rem;
  font-weight: 700;
  letter-spacing: 0.06em;
  text-transform: uppercase;
}

h2 small { float: right; font-size: inherit; font-weight: 400; letter-spacing: 0; text-transform: none; }

.pack { --across: 5; }
.hook { --across: 4; --tile-width: 4.9rem; }
.go { --across: 3; }

/* On a narrow screen the groceries have the first row, and the other two sections share the second. */
@media (max-width: 63.75rem) {
  .dock { gap: 0.35rem 0.7rem; padding: 0.4rem 0.6rem 0.6rem; }
  section { grid-template-columns: repeat(var(--across), minmax(0, 1fr)); gap: 0.25rem; }
  .pack { flex: 5 1 18rem; }
  .hook { flex: 4 1 10.5rem; }
  .go { flex: 3 1 7.5rem; }
  h2 { font-size: 0.68rem; white-space: nowrap; }
}

@media (max-width: 63.75rem), (max-height: 32rem) {
  section { grid-template-rows: auto minmax(4.2rem, 1fr); }
  .dock :global(.tile) { font-size: 0.75rem; }
  .dock :global(.tile canvas) { width: 1.9rem; height: 1.9rem; }
}
