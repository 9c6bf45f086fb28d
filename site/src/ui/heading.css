.heading {
  position: absolute;
  inset: 0 0 auto;
  display: grid;
  grid-template: "title tools" auto "advice tally" auto / 1fr auto;
  gap: 0.5rem 1rem;
  align-items: start;
  padding: 1.1rem 1.4rem;
  pointer-events: none;
  user-select: none;
}

h1 {
  grid-area: title;
  margin: 0;
  font-size: clamp(1.05rem, 3vw, 2.3rem);
  font-weight: 900;
  line-height: 1.1;
  letter-spacing: -0.02em;
  place-self: center start;
  text-shadow: 0 2px 0 rgb(20 14 45 / 0.6);
}

h1 em { color: var(--gold); font-style: normal; }

.advice {
  grid-area: advice;

  /* The last of these keeps it off the bags once the camera looks ahead. */
  max-width: min(25rem, 36vw, 50vw - 30vh - 1.5rem);
  margin: 0;
  font-size: 1.05rem;
  line-height: 1.35;
  text-shadow: 0 1px 3px rgb(20 14 45);
}

.tools { grid-area: tools; display: flex; justify-self: end; gap: 0.35rem; pointer-events: auto; }
.tools > * { border: 0; color: var(--cream); background-color: rgb(27 23 48 / 0.86); }
.tools .loads { width: 9.6rem; text-overflow: ellipsis; }
.loads :global(option) { background: var(--night); }
.tools > :hover { background-color: var(--panel-lit); }
.tools [aria-pressed="true"] { color: var(--night); background: var(--gold); }

.tally {
  grid-area: tally;
  display: flex;
  justify-self: end;
  gap: 1.1rem;
  margin: 0;
  padding: 0.5rem 0.9rem;
  border-radius: var(--radius);
  background: rgb(27 23 48 / 0.86);
}

.tally div { display: flex; flex-direction: column-reverse; align-items: center; }
.tally dt { color: var(--faint); font-size: 0.72rem; white-space: nowrap; }
.tally dd { margin: 0; font-size: 1.3rem; font-weight: 800; font-variant-numeric: tabular-nums; }
.carried dd { color: var(--gold); white-space: nowrap; }
.spilled dd { color: var(--alarm); }

@media (max-height: 32rem) {
  .heading { padding: 0.5rem 0.8rem; }
  h1 { font-size: 1.2rem; }
  .advice { font-size: 0.85rem; }
  .tally dd { font-size: 0.95rem; }
}

/* The picture grows with the window's height, so a window that's narrow, or tall for its width, has
   no room for the counts beside the bags. The heading then goes above the stage, and the advice
   goes along the foot of it, under the path. style.css has this condition too. */
@media (max-width: 44rem), (max-width: calc(35rem + 88vh)) {
  .heading {
    position: static;
    display: flex;
    flex-wrap: wrap;
    align-items: center;
    gap: 0.25em 0.6em;
    padding: 0.3em 0.6em;
  }

  h1 { font-size: clamp(0.8em, 4vw, 0.95em); white-space: nowrap; }
  h1 em { display: block; }
  .tools { order: 1; flex: 1 1 16rem; gap: 0.25rem; }
  .tools > * { min-height: 2.25rem; background-color: var(--panel); }
  .tools .loads { flex: 1; width: 0; padding-inline: 0.5rem 1.6rem; font-size: 0.8em; }
  .tools button { width: 2.25rem; min-width: 0; }
  .tally { flex: 1; justify-content: space-around; gap: 0.3em; padding: 0; line-height: 1.15; }
  .tally dt { font-size: 0.62em; }
  .tally dd { font-size: 0.9em; }

  .advice {
    position: absolute;
    inset: auto 0 0;
    max-width: none;
    padding: 0.2rem 0.6rem 0;
    background: var(--night);
    font-size: 0.78em;
    line-height: 1.15;
    text-align: center;
  }
}
