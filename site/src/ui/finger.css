.finger {
  display: grid;
  grid-template: 1fr 1.5rem / 1fr 1fr;
  gap: 0.2rem;
}

.tile { grid-column: 1 / -1; }

/* The weight is still worth reading at the door. */
.tile:disabled { opacity: 1; background: none; }

.tile.on small { color: inherit; }

.slot {
  display: flex;
  flex-direction: column;
  align-items: stretch;
  gap: 3px;
  height: auto;
  min-width: 0;
  min-height: 0;
  padding: 0 5px;
  border: 1px dashed var(--panel-lit);
  border-radius: 7px;
}

button.slot { border: 0; background: var(--panel); }
button.slot:hover { background: #6b3350; }

.bar { display: flex; height: 4px; border-radius: 2px; background: var(--night); }
.bar span { border-radius: inherit; background: #9be3b4; }
.bar .worn { background: var(--gold); }
.bar .thread { background: var(--alarm); }
.snapped { background: linear-gradient(90deg, var(--alarm) 20%, transparent 0 80%, var(--alarm) 0); }
