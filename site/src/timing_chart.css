.timing {
  display: grid;
  grid-template-columns: 5.2rem minmax(0, 1fr);
  gap: 4px 8px;
  align-items: center;
}

.ruler {
  grid-column: 2;
  display: grid;
  grid-template-columns: repeat(4, 1fr);
  color: var(--muted-foreground);
  font-size: 0.7rem;
  line-height: 1;
}

small { font-size: 0.72rem }

button {
  position: relative;
  display: flex;
  justify-content: space-between;
  align-items: center;
  min-height: 0;
  padding: 3px 6px;
  border-radius: 6px;
  font-size: 0.8rem;
}

button[aria-pressed=true] { background: #2b354b }
.name { color: var(--street); font-weight: 600 }

/* It hangs in the panel's margin, so that it covers nothing and moves nothing. */
.pin { position: absolute; right: 100%; display: flex; color: white }
.pin :global(svg) { width: 14px; height: 14px; fill: currentColor }

.strip {
  width: 100%;
  border-radius: 5px;
  background: #4d1f2b;
  cursor: pointer;
  touch-action: pan-y;
  user-select: none;
}

.go { fill: #1fa968; cursor: grab }
.handle { fill: #c8ffe2; stroke: transparent; stroke-width: 0.25; cursor: ew-resize }
.pinned .go { cursor: inherit }
.pinned .handle { display: none }
line { stroke: var(--ground); stroke-width: 0.05; opacity: 0.45 }
line.beat { stroke-width: 0.1; opacity: 0.9 }
.now { fill: white; opacity: 0.16 }
.wait, .lone-car { fill: white }
line, .now, .wait, .lone-car { pointer-events: none }
