@import "stet/look";

@palette { color: #3ee08f; gray: cool }

:root {
  --radius: 10px;
  --font-size: 14px;
  --night: #090d16;
  --ground: #101725;
  --line: #222b3e;
  --green: #3ee08f;
  --red: #ff5a67;
}

@media (min-width: 1500px) and (min-height: 900px) {
  :root { --font-size: 16px; font-size: 114% }
}

html, body, main { background: var(--night) }
main { --popover: #1b2538; --card: #1b2538; --secondary: #2b354b; --accent: #2b354b }
svg text { text-rendering: geometricPrecision }

/* Red and green belong to the lights, so no street has either. */
.street-main { --street: #ffd24d }
.street-harbor { --street: #56c2ff }
.street-garden { --street: #ff94d6 }
.street-depot { --street: #a594ff }
.street-mill { --street: #ffa066 }

.car .body { fill: var(--street) }
.car .glass { fill: #121a2b }
.car .trim { fill: #f4f7ff }

.slider {
  display: grid;
  grid-template-columns: 5.2rem minmax(0, 1fr) 3.6rem;
  align-items: center;
  gap: 8px;
  font-weight: 400;
  color: var(--muted-foreground);
}

.slider select { grid-column: span 2 }

.slider input {
  grid-column: auto;
  height: 24px;
  accent-color: var(--street, var(--green));
  margin: 0;
  width: 100%;
}

.slider .reading {
  color: var(--foreground);
  text-align: end;
  font-variant-numeric: tabular-nums;
  white-space: nowrap;
}

.toast { overflow-wrap: anywhere }
