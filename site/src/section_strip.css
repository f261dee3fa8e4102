.song {
  display: flex;
  flex-wrap: wrap;
  align-items: center;
  gap: 4px 8px;
  padding: 4px;
  background: var(--ground);
  border: 1px solid var(--line);
  border-radius: 12px;
}

#sections { flex: 1 0 auto; display: flex; gap: 2px; max-width: 100% }
.group { display: flex; align-items: center; gap: 4px }

.tile {
  flex: 1 1 2.3rem;
  display: grid;
  place-content: center;
  justify-items: center;
  gap: 2px;
  width: 2.3rem;
  min-width: 0;
  max-width: 5rem;
  min-height: 2rem;
  padding: 0;
  background: #182032;
  border-radius: 8px;
  line-height: 1;
  white-space: nowrap;
}

.tile[aria-pressed=true] { background: #2b354b; box-shadow: inset 0 0 0 1px white }
.tile[aria-current=true] .place { color: var(--green) }
.place { display: flex; align-items: center; gap: 2px; font-size: 0.85rem; font-weight: 600 }
.place :global(svg) { width: 0.6rem; height: 0.6rem; fill: currentColor }
.length { font-size: 0.6rem }

label { gap: 5px; margin-inline: 2px 4px; font-size: 0.8rem }
select, .group :global(button) { height: 2rem; min-height: 0; font-size: 0.8rem }
select { width: 5.1rem; padding: 0 1.5rem 0 8px; background-position-x: right 6px }
.group :global(.icon) { width: 1.75rem; min-width: 0; padding: 0 }
