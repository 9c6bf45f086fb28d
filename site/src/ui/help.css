.help { width: min(36rem, 100vw - 2rem); color: var(--cream); background: var(--panel); }
h2 { outline: none; color: var(--gold); font-size: 1.5rem; font-weight: 900; }
ol { display: grid; gap: 0.4rem; padding-inline-start: 1.3rem; }
.amber { color: var(--gold); }
.red { color: var(--alarm); }

.keys { display: block; columns: 9rem 3; column-gap: 1.6rem; font-size: 0.85rem; }
.keys :global(div) { padding-block: 0.15rem; break-inside: avoid; }

@media (hover: none) {
  .keys { display: none; }
}
