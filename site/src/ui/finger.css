.finger {
  position: relative;
  display: grid;
  grid-template: 1fr 1.5rem / 1fr 1fr;
  gap: 0.2rem;
}

.tile { grid-column: 1 / -1; gap: 0; padding: 0.2rem 0.2rem 0.25rem; border-radius: 9px; white-space: nowrap; }

/* The weight is still worth reading at the door. */
.tile:disabled { opacity: 1; background: none; }

.tile.overloaded:not(.on) { background: #5c2a3d; }
.tile.numb { background: repeating-linear-gradient(135deg, var(--panel) 0 4px, var(--night) 0 8px); }

.tile small { color: var(--cream); }
.strength { display: flex; align-items: center; color: var(--faint); font-size: 0.72rem; font-weight: 400; }
.unit { white-space: pre; }
.tile .strength :global(svg) { width: 1em; height: 1em; margin: 0 0.15em 0 0; stroke-width: 2.6; }
.overloaded small, .overloaded .strength { color: var(--gold); }
.tile.on small, .tile.on .strength { color: inherit; }

.grip {
  position: relative;
  align-self: stretch;
  margin-top: 2px;
  overflow: hidden;
  border-radius: 4px;
  color: #fff;
  background: #0d0a1a;
  font-size: 0.66rem;
  line-height: 0.8rem;
}

.grip b { position: relative; font-variant-numeric: tabular-nums; }
.fill { position: absolute; inset: 0 auto 0 0; background: #23824f; }
.slipping .fill { background: #d13b2e; }
.numb .fill { background: #6f6694; }

@media (max-width: 63.75rem) {
  .unit { display: none; }
}

.slot {
  display: flex;
  flex-direction: column;
  align-items: stretch;
  gap: 3px;
  height: auto;
  min-width: 0;
  min-height: 0;
  padding: 0 5px;
  border: 1px dashed var(--panel-lit);
  border-radius: 7px;
}

button.slot { border: 0; background: var(--panel); }
button.slot:hover { background: #6b3350; }

.bar { display: flex; height: 4px; border-radius: 2px; background: var(--night); }
.bar span { border-radius: inherit; background: #9be3b4; }
.bar .worn { background: var(--gold); }
.bar .thread { background: var(--alarm); }
.snapped { background: linear-gradient(90deg, var(--alarm) 20%, transparent 0 80%, var(--alarm) 0); }
