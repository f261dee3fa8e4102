.panel {
  background: var(--ground);
  border: 1px solid var(--line);
  border-radius: 14px;
  overflow: hidden auto;
  scroll-padding-bottom: 6rem;
}

.panel :global([role=tablist]) {
  display: grid;
  grid-template-columns: repeat(5, 1fr);
  gap: 0;
  margin: 0;
}

.panel :global([role=tab]) {
  display: grid;
  justify-items: center;
  gap: 3px;
  height: auto;
  padding: 10px 0 7px;
  font-size: 0.8rem;
}

.panel :global([role=tab][aria-selected=true]) {
  border-color: var(--street);
  background: color-mix(in srgb, var(--street) 10%, transparent);
}

.panel :global([role=tabpanel]) { margin: 0; padding: 0 }
.car { width: 32px; height: 22px }
.car.closed { opacity: 0.3 }

section { display: grid; gap: 8px; padding: 12px 16px }
section + section { border-top: 1px solid var(--line) }
header { display: flex; align-items: center; justify-content: space-between; gap: 8px }
header > :global(:not(p)) { flex: none }
h2, h3, p { margin: 0 }
h2 { color: var(--street); font-size: 1.15rem }
h3 { margin-right: auto; font-size: 0.9rem }
header > :global(label:has(+ label)) { margin-right: 8px }

.elsewhere { color: var(--warning); font-size: 0.8rem; line-height: 1; text-align: center }
.verdict.flowing { color: var(--green) }
.actions { display: grid; grid-template-columns: 6fr 5fr; gap: 8px }
.actions button { padding-inline: 6px }

/* In a window that's too short for the whole panel, the controls scroll and the warnings stay. */
.warnings { position: sticky; bottom: 0; padding: 0 16px; background: var(--ground) }
.warnings p { padding-bottom: 6px; font-size: 0.8rem; line-height: 1.3 }
.bottleneck, .blocked { color: var(--warning) }
.jam { color: var(--red) }

@media (min-width: 941px) and (max-height: 800px) {
  .panel :global([role=tab]) { padding: 6px 0 4px }
  section { gap: 5px; padding-block: 8px }
}
