main { display: grid; grid-template-columns: minmax(0, 1fr) 380px; gap: 12px; padding: 12px 16px }
.stage { align-self: start; border: 1px solid var(--line); border-radius: 14px; overflow: hidden }
main > :global(.panel) { grid-row: span 2 }
