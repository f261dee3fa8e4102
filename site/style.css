@import "stet/look";

@palette { color: #3ee08f; gray: cool }

:root {
  --radius: 10px;
  --font-size: 14px;
  --night: #090d16;
  --ground: #101725;
  --line: #222b3e;
  --green: #3ee08f;
  --red: #ff5a67;
}

body { background: var(--night) }
svg text { text-rendering: geometricPrecision }

/* Red and green belong to the lights, so no street has either. */
.street-main { --street: #ffd24d }
.street-harbor { --street: #56c2ff }
.street-garden { --street: #ff94d6 }
.street-depot { --street: #a594ff }
.street-mill { --street: #ffa066 }

.car .body { fill: var(--street) }
.car .glass { fill: #121a2b }
.car .trim { fill: #f4f7ff }
