.song {
  display: flex;
  flex-wrap: wrap;
  align-items: center;
  gap: 4px 8px;
  padding: 4px;
  background: var(--ground);
  border: 1px solid var(--line);
  border-radius: 12px;
}

/* The tiles give up their room to the controls, and only then does the strip wrap. */
#sections { flex: 99 0 auto; display: flex; gap: 2px }
.group { flex: auto; display: flex; align-items: center; gap: 4px }
.group :global(button) { flex: auto }

.tile {
  container-type: inline-size;
  flex: auto;
  display: grid;
  place-content: center;
  justify-items: center;
  gap: 2px;
  width: 1.6rem;
  max-width: 5rem;
  min-height: 2rem;
  padding: 0;
  background: #182032;
  border-radius: 8px;
  line-height: 1;
  white-space: nowrap;
}

.tile[aria-pressed=true] { background: #2b354b; box-shadow: inset 0 0 0 1px white }
.tile[aria-current=true] .place { color: var(--green) }
.place { display: flex; align-items: center; gap: 2px; font-size: 0.85rem; font-weight: 600 }
.place :global(svg) { width: 0.6rem; height: 0.6rem; fill: currentColor }
.length { font-size: 0.6rem }

@container (min-width: 3rem) {
  .length { font-size: 0.7rem }
}

@container (max-width: 2.05rem) {
  .unit { display: none }
}

.group :global(label) { gap: 5px; margin-inline: 2px 4px; font-size: 0.8rem }
select, .group :global(button) { height: 2rem; min-height: 0; font-size: 0.8rem }
select { width: auto; padding: 0 1.7rem 0 8px }
.group :global(.icon) { width: 1.75rem; min-width: 0; padding: 0 }
