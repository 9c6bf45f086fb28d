@import "stet/look";

@palette { color: #f0b93b }

:root {
  --night: #1b1730;
  --panel: #2a2447;
  --panel-lit: #3a3261;
  --cream: #fff4e2;
  --faint: #bfb4dc;
  --gold: #ffc94d;
  --alarm: #ff8577;
  --font-heading: ui-rounded, "Arial Rounded MT Bold", "Trebuchet MS", system-ui, sans-serif;
  --radius: 12px;
  --background: var(--night);
}

main {
  display: grid;
  grid-template: minmax(13rem, 1fr) auto / minmax(0, 1fr);
  height: 100dvh;
  color: var(--cream);
  background: var(--night);
}

.scene { position: relative; }

.stage {
  position: absolute;
  width: 100%;
  height: 100%;
  outline: none;
  cursor: grab;
  touch-action: none;
  user-select: none;
}

.stage.dragging { cursor: grabbing; }

/* The heading has the first row, and the padding is for the advice. Both are larger on a tablet
   than on a phone. ui/heading.css explains the condition. */
@media (max-width: 44rem), (max-width: calc(35rem + 88vh)) {
  .scene {
    display: grid;
    grid-template: auto 1fr / minmax(0, 1fr);
    padding-bottom: 1.2em;
    font-size: clamp(1rem, min(2.2vw, 2.6vh), 1.3rem);
  }

  .stage { grid-area: 2 / 1 / 3 / 2; }
}

/* A tile is one of the large buttons in the dock. */
.tile {
  display: flex;
  flex-direction: column;
  gap: 0.1rem;
  height: auto;
  min-width: 0;
  min-height: 0;
  padding: 0.2rem;
  border: 0;
  color: var(--cream);
  background: var(--panel);
  font-size: 0.85rem;
  font-weight: 700;
  line-height: 1.1;
  touch-action: manipulation;
}

.tile:hover:enabled { background: var(--panel-lit); }
.tile small { color: var(--faint); font-size: 0.72rem; font-weight: 400; }
.tile svg { width: 1.7rem; height: 1.7rem; margin-bottom: 0.25rem; }
.tile canvas { width: 2.5rem; height: 2.5rem; }
.tile.shelf { touch-action: none; }
.tile.on, .tile.on:hover:enabled { color: var(--night); background: var(--gold); }
