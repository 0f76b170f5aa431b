.results { display: grid; grid-template-columns: 29rem minmax(0, 1fr); gap: 1rem }
.results :global(tr) { --row-background: var(--card) }
.results :global(tr:has([aria-current])) { --row-background: color-mix(in srgb, var(--primary) 14%, var(--card)) }
.results :global(th) { background: var(--card) }
.results :global(:is(th, td)) { padding-inline: 0.5rem }

.figures { display: grid; grid-template-columns: repeat(4, auto); gap: 0.75rem; margin: 0 }
.figures dt { color: var(--muted-foreground); font-size: 0.8rem; font-weight: 400 }
.figures dd { margin: 0; font-size: 1.4rem; font-weight: 650; white-space: nowrap }

.share { display: flex; min-width: 5rem; height: 0.8rem; overflow: hidden; border-radius: 0.2rem; background: var(--muted) }
.worked { background: var(--primary) }
.held { color: var(--blocked); font-weight: 600 }

/* On a phone, "or more" would push the next column out of sight if it couldn't wrap. */
.cut-short { white-space: normal }

.move-list { max-height: 28rem }
.move-list :global(td) { padding-block: 0.25rem }
.move-list :global(.wafer-chip) { font-size: 0.65rem }

@media (width < 78rem) {
  .results { grid-template-columns: minmax(0, 1fr) }
}

@media (width < 30rem) {
  .chamber-times :global(tr > :nth-child(5)) { display: none }
}
