.stage { display: block; width: 100%; max-height: max(24rem, 100dvh - 16.5rem); margin: auto; overflow: visible }

.hub { fill: #141f31; stroke: var(--steel); stroke-width: 3; stroke-linejoin: round }
.gate { fill: var(--steel) }
.housing { fill: #0c1422; stroke: var(--steel); stroke-width: 6 }
.progress { fill: #5aa2ff26; stroke: #cfe3ff; stroke-width: 6; stroke-linecap: round }
.blocked .housing { fill: #2b230f; stroke: var(--blocked) }
.blocked .activity { fill: var(--blocked) }
.in-circle .housing { fill: #34131c; stroke: var(--refused) }

/* Glyphs aren't rounded to whole pixels, which would widen small text beyond what was allowed for. */
.station text { font-size: min(var(--size), var(--max-size)); text-rendering: geometricPrecision }
.name { fill: #eef3fb; --size: 20px; font-weight: 650 }
.activity { fill: #93a3bd; --size: 16px; font-variant-numeric: tabular-nums }

.wafer circle { fill: var(--recipe); stroke: #fffa; stroke-width: 1.5 }
.wafer .dies { stroke: #fff5; stroke-width: 1.2 }
.wafer text { fill: var(--on-recipe); font-size: 24px; font-weight: 750; text-anchor: middle }

/* The arm fades while there are arrows to read across it. */
.stage :global(.arm) { transition: opacity 0.2s }
.stage:has(.arrow) :global(.arm) { opacity: 0.55 }

.arrow.allowed { color: var(--allowed) }
.arrow:is(.refused, .forced, .waiting) { color: var(--refused) }
.shaft { fill: none; stroke: currentColor; stroke-width: 5; stroke-linecap: round }
.refused .shaft { stroke-dasharray: 3 10 }
.head, .cross circle { fill: currentColor }
.cross path { stroke: #0b1220; stroke-width: 3; stroke-linecap: round }

.arrow.supposed { color: #fff }
.imagined { --steel: #7fa6ee }
.imagined .activity { fill: #b9cdf5 }
.imagined .hub { fill: #ffffff08; stroke-width: 1.5; stroke-dasharray: 7 6 }
.imagined .gate { fill: none; stroke: var(--steel); stroke-width: 1.5 }
.imagined :not(.in-circle) > .housing { fill: #0d2859; stroke-width: 2 }

@media (prefers-reduced-motion: no-preference) {
  .imagined .wafer { transition: transform 0.45s ease-in-out }
}

@media (width < 40rem) {
  .short-names .name { --size: 26px }
  .short-names .activity { --size: 20px }
}
