.situation { display: grid; gap: 0.3rem }
.situation > * { margin: 0 }
.situation .row { --gap: 0.5rem }
.trouble { gap: 0.6rem; padding: 0.8rem 0.9rem; border: 1px solid; border-radius: 0.6rem }
.trouble h2 { color: var(--refused) }

.candidates { display: grid; gap: 0.5rem; margin: 0; padding: 0; list-style: none }

.candidate {
  display: grid;
  grid-template-columns: auto minmax(0, 1fr);
  gap: 0.3rem 0.7rem;
  margin: 0;
  padding: 0.65rem 0.75rem;
  border: 1px solid var(--border);
  border-radius: 0.6rem;
}

.candidate > :global(:not(.wafer-chip)) { grid-column: 2 }
.candidate > :global(.wafer-chip) { grid-row: 1 / 3 }
.candidate .row { --gap: 0.5rem }
.candidate h3 { font-size: 0.95rem }

.choice { display: grid; grid-template-columns: minmax(0, 1fr); gap: 0.3rem; padding-top: 0.4rem; border-top: 1px solid var(--border) }
.choice h4 { margin: 0; font-size: 0.9rem }
.choice button { max-width: 100%; height: auto; white-space: normal; text-align: start }

.next { --tone: var(--allowed) }
.refused, .trouble { --tone: var(--refused) }

.next, .refused, .trouble {
  border-color: color-mix(in srgb, var(--tone) 55%, transparent);
  background: color-mix(in srgb, var(--tone) 6%, transparent);
}
