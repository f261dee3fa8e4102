.map { display: block; width: 100%; background: var(--ground); user-select: none }

.curb, .asphalt, .studs { fill: none }

.curb {
  stroke: color-mix(in srgb, var(--street) 22%, var(--ground));
  stroke-width: 1.24;
  transition: stroke 0.2s;
}

.curb.selected { stroke: var(--street) }
.asphalt { stroke: #232b3d; stroke-width: 1.1 }

.studs {
  stroke: var(--street);
  stroke-width: 0.07;
  stroke-dasharray: 0.2 0.8;
  stroke-dashoffset: 0.6;
  opacity: 0.3;
}

.wave {
  fill: none;
  stroke: var(--green);
  stroke-opacity: 0.24;
  stroke-width: 1.1;
  pointer-events: none;
}

.road, .junction { cursor: pointer }
.road:hover .asphalt { stroke: #2b354b }
.road text { fill: var(--street); font-size: 0.52px; font-weight: 600 }
.road.street-depot text { text-anchor: end }
.backlog { fill: var(--red) }

.box { fill: #303a52 }
.face { fill: #090d16; stroke: #2b354b; stroke-width: 0.05 }
.junction:hover .face { stroke: #7d8aa8 }
.junction.selected .face { stroke: white; stroke-width: 0.08 }
.arc { fill: none; stroke: var(--street); stroke-width: 0.17 }
.hand { fill: white; stroke: #090d16; stroke-width: 0.06 }
.pitch { fill: white; font-size: 0.5px; font-weight: 700; text-anchor: middle }
.pin { fill: white; color: #090d16 }
.pin :global(svg) { fill: currentColor }

.lamp { fill: var(--red) }
.lamp.green { fill: var(--green) }
.halo { opacity: 0.22 }
.mark { fill: none; stroke: #090d16; stroke-width: 0.07; stroke-linecap: round }

.beam { fill: #fff6d6; fill-opacity: 0.08 }
.brake-glow { fill: var(--red); fill-opacity: 0.65 }

.ripple { fill: var(--street); fill-opacity: 0.3; stroke: var(--street); stroke-width: 0.08 }
.ripple, .car { pointer-events: none }

@container (max-width: 580px) {
  .pitch { font-size: 0.64px }
  .road text { font-size: 0.6px }
}

@media (prefers-reduced-motion: reduce) {
  .ripple { display: none }
}
