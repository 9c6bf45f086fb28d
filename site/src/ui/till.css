.receipt {
  width: min(21rem, 100vw - 2rem);
  padding: 1.8rem 1.5rem 2rem;
  border: 0;
  border-radius: 0;
  color: #2a2433;
  background: #fffaf0;
  font-family: ui-monospace, "DejaVu Sans Mono", Menlo, Consolas, monospace;
  font-size: 0.88rem;
  text-align: center;

  /* This tears the top and the bottom into teeth. */
  mask:
    conic-gradient(from 135deg at top, #000 90deg, #0000 0) top / 14px 51% repeat-x,
    conic-gradient(from -45deg at bottom, #000 90deg, #0000 0) bottom / 14px 51% repeat-x;
}

.receipt::backdrop { background: rgb(20 14 40 / 0.35); backdrop-filter: none; }
.receipt > * { margin: 0; }

.shop { color: #6b6275; font-size: 0.75rem; letter-spacing: 0.1em; text-transform: uppercase; }
h2 { padding: 0.3rem 0 0.9rem; color: inherit; font: 900 1.45rem / 1.15 var(--font-heading); }

dl { display: block; padding: 0.6rem 0; border-top: 1px dashed #8d8496; }
dl div { display: flex; justify-content: space-between; }
dt, dd { margin: 0; color: inherit; font: inherit; }
.total { margin-top: 0.3rem; font-size: 1.05rem; font-weight: 700; }

.record { padding: 0.7rem 0; border-top: 1px dashed #8d8496; font-size: 0.8rem; }
.beaten { color: #c02236; font-weight: 700; }

.barcode {
  height: 2.2rem;
  background:
    repeating-linear-gradient(90deg, #2a2433 0 2px, #0000 0 7px),
    repeating-linear-gradient(90deg, #2a2433 0 3px, #0000 0 11px),
    repeating-linear-gradient(90deg, #2a2433 0 1px, #0000 0 17px);
}

footer { display: flex; gap: 0.6rem; padding-top: 1.1rem; }
button { flex: 1; border: 2px solid #2a2433; color: #2a2433; background: none; font-weight: 700; }
button:hover { background: #efe6d4; }
button:focus-visible { outline-color: #c02236; }
button.again { color: #fffaf0; background: #2a2433; }

/* The verdict would otherwise scroll out of sight on a short phone. */
@media (max-height: 40rem) {
  .receipt { padding-block: 1.1rem 1.3rem; }
  .barcode { display: none; }
  footer { padding-top: 0; }
}

/* There's room to leave the hand in view. */
@media (min-width: 62rem) {
  .receipt { margin-inline: calc(50vw - 30rem) auto; }
}
