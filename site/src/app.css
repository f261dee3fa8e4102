/* The page is no wider than lets the map, the strip and the score fit the window's height together. */
main {
  --panel-width: clamp(380px, 49dvh, 480px);

  display: grid;
  grid-template: auto auto auto 1fr / minmax(0, 1fr) var(--panel-width);
  gap: 8px 12px;
  max-width: max(1040px, min(76dvh - 116px, 100dvh - 284px) * 32 / 19 + var(--panel-width) + 44px);
  min-height: min(100dvh, 64vw);
  margin: 0 auto;
  padding: 12px 16px;
}

@media (min-width: 941px) {
  main > :global(.panel) { grid-area: 2 / 2 / span 3; contain: size }
}

.stage {
  container-type: inline-size;
  position: relative;
  border: 1px solid var(--line);
  border-radius: 14px;
  overflow: hidden;
}

@media (max-width: 940px) {
  main { grid-template: none / minmax(0, 1fr); gap: 8px; padding: 8px }
}
