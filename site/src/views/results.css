.results { --background: var(--card); display: grid; grid-template-columns: minmax(0, 2fr) minmax(0, 3fr); gap: 1rem }

.figures { display: grid; grid-template-columns: repeat(4, auto); gap: 0.75rem; margin: 0 }
.figures dt { color: var(--muted-foreground); font-size: 0.8rem; font-weight: 400 }
.figures dd { margin: 0; font-size: 1.4rem; font-weight: 650; white-space: nowrap }

.share { display: flex; min-width: 5rem; height: 0.8rem; overflow: hidden; border-radius: 0.2rem; background: var(--muted) }
.worked { background: var(--primary) }
.held { color: var(--blocked); font-weight: 600 }

.move-list { max-height: 28rem }
.move-list :global(td) { padding-block: 0.25rem }
.move-list :global(.wafer-chip) { font-size: 0.65rem }

@media (width < 78rem) {
  .results { grid-template-columns: minmax(0, 1fr) }
}
