header {
  container-type: inline-size;
  grid-column: 1 / -1;
  display: flex;
  flex-wrap: wrap;
  align-items: center;
  gap: 8px min(16px, 0.9vw);
}

h1 {
  display: flex;
  align-items: center;
  gap: 9px;
  margin: 0;
  font-size: 1.25rem;
  white-space: nowrap;
}

h1 img { width: 32px; height: 32px }
.group { display: flex; align-items: center; gap: 6px }
.play { min-width: 6rem }
.tools { margin-left: auto }

/* The groove's name mustn't move the button beside it, so it gets the room that the bar can spare. */
@media (min-width: 601px) {
  .settings :global(#grooves) {
    width: clamp(10.4rem, 100cqw - 52.5rem, 14.5rem);
    justify-content: space-between;
  }
}

@media (min-width: 941px) {
  @container (max-width: 1120px) {
    h1 { font-size: 1rem }
  }
}

@media (max-width: 600px) {
  header { gap: 6px }
  h1 { flex: 1; font-size: 1.05rem }
  .settings, .tools { flex-basis: 100%; flex-wrap: wrap; justify-content: space-between }
  .settings > :global(button) { flex: auto; padding-inline: 8px; font-size: 0.78rem }
  .settings > :global(#grooves) { width: 8.8rem }
}
