@import "stet/look";

@palette { color: #f0b93b }

:root {
  --night: #1b1730;
  --panel: #2a2447;
  --panel-lit: #3a3261;
  --cream: #fff4e2;
  --faint: #bfb4dc;
  --gold: #ffc94d;
  --alarm: #ff8577;
  --font-heading: ui-rounded, "Arial Rounded MT Bold", "Trebuchet MS", system-ui, sans-serif;
  --radius: 12px;
  --background: var(--night);
}

main {
  display: grid;
  grid-template: minmax(16rem, 1fr) auto / minmax(0, 1fr);
  height: 100dvh;
  color: var(--cream);
  background: var(--night);
}

.scene { position: relative; }

.stage {
  position: absolute;
  width: 100%;
  height: 100%;
  cursor: grab;
  touch-action: none;
  user-select: none;
}

.stage.dragging { cursor: grabbing; }
