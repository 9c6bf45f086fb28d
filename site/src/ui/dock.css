.dock {
  display: flex;
  flex-wrap: wrap;
  justify-content: center;
  gap: 0.5rem 1.8rem;
  padding: 0.6rem 1rem 0.8rem;
  user-select: none;
}

section {
  display: grid;
  grid-template-rows: auto 5.2rem;
  grid-template-columns: repeat(var(--across), var(--tile-width, 4.4rem));
  gap: 0.35rem;
}

h2 {
  grid-column: 1 / -1;
  margin: 0;
  color: var(--faint);
  font-size: 0.75rem;
  font-weight: 700;
  letter-spacing: 0.06em;
  text-transform: uppercase;
}

h2 small { float: right; font-size: inherit; font-weight: 400; letter-spacing: 0; text-transform: none; }

.pack { --across: 5; }
.hook { --across: 4; --tile-width: 4.9rem; }
.go { --across: 3; }
