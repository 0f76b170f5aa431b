.chart { display: grid; grid-template-columns: auto minmax(0, 1fr); gap: 0.25rem }
.scroller { overflow-x: auto; padding-inline: 0.6rem }
.lane-names, .lanes { display: grid; grid-auto-rows: 1.5rem; gap: 0.25rem }
.lane-names { align-items: center; font-weight: 550 }
.lanes { position: relative; isolation: isolate; cursor: pointer }
.lanes > div { position: relative }
.lane { border-radius: 0.25rem; background: var(--muted) }

.bar { position: absolute; inset-block: 0; overflow: hidden }
.working, .transfer { border-radius: 0.2rem; background: var(--recipe) }
.working { color: var(--on-recipe); font-size: 0.7rem; font-weight: 650 }

/* However short a transfer is, it has a pixel of color, which no other's gap is painted over. */
.transfer { z-index: 1; inset-block: 0.25rem; min-width: 2px; border-right: 1px solid transparent; background-clip: padding-box }
.forced { background-color: var(--refused) }

/* A name that doesn't fit wraps below this strut, and so out of sight. */
.working { display: flex; flex-wrap: wrap; align-items: center; justify-content: center }
.working::before { content: ""; width: 1px; height: 100% }

.refusal { position: absolute; top: 0.35rem; width: 0.8rem; height: 0.8rem; min-height: 0; padding: 0; translate: -50% }
.refusal, .refusal-key::before { border-radius: 2px; background: var(--refused); rotate: 45deg }
.refusal:hover { scale: 1.3 }
.tick { position: absolute; padding-left: 0.25rem; border-left: 1px solid var(--border); white-space: nowrap }

/* This veils what hasn't happened yet. Its edge marks the present, and passes behind the transfers. */
.lanes > .future { position: absolute; inset: 1.5rem 0; border-left: 2px solid var(--foreground); pointer-events: none }
.future::after { content: ""; position: absolute; z-index: 2; inset: 0; background: color-mix(in srgb, var(--card) 30%, transparent) }
