.score {
  --margin: 6.2rem;
  position: relative;
  display: flex;
  flex-direction: column;
  min-height: 160px;
  padding: 6px 0;
  background: var(--ground);
  border: 1px solid var(--line);
  border-radius: 14px;
  overflow: hidden;
}

.bars {
  display: grid;
  grid-template-columns: repeat(4, 1fr);
  margin-left: var(--margin);
  color: var(--muted-foreground);
  font-size: 0.7rem;
}

.bars div { position: relative; display: flex; flex-wrap: wrap; gap: 0 8px; padding-left: 4px }
.bars b { color: var(--foreground); font-weight: 600 }

/* A line runs down through the staves where a section begins. */
.begins::before {
  content: "";
  position: absolute;
  inset: 0 auto auto -1px;
  height: 100vh;
  border-left: 2px solid #8492b2;
}

.staff {
  position: relative;
  flex-basis: 4px;
  min-height: 0;
  display: grid;
  grid-template-columns: var(--margin) minmax(0, 1fr);
  align-items: center;
  cursor: pointer;
}

.staff.selected { background: color-mix(in srgb, var(--street) 9%, transparent) }
.staff.silenced { opacity: 0.3 }
.instrument { padding-left: 12px; color: var(--street); font-size: 0.75rem; line-height: 1 }
.instrument::first-letter { text-transform: uppercase }

svg { position: absolute; grid-column: 2; width: 100%; height: 100% }
rect { fill: var(--street) }
rect.dimmed { opacity: 0.25 }
line { stroke: var(--line); vector-effect: non-scaling-stroke }
line.bar { stroke: #46536f }

@media (max-width: 600px) {
  .score { --margin: 4.4rem; min-height: 176px }
  .bars div { flex-direction: column; min-height: 2lh }
}

/* The playhead is the right edge of a veil, which slides over the notes that have been played. */
.sweep { position: absolute; inset: 0 0 0 var(--margin); overflow: hidden; pointer-events: none }

.playhead {
  height: 100%;
  background: rgb(9 13 22 / 0.4);
  box-shadow: 2px 0 white;
  will-change: translate;
}
