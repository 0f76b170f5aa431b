.editor { width: 65rem; max-width: calc(100vw - 1rem); padding-bottom: 0; scroll-padding-bottom: 5rem }
form { max-width: none }
section { display: grid; grid-template-columns: minmax(0, 1fr); gap: 0.6rem }
h3 { margin: 0; font-size: 1rem }
h3 small { margin-left: 0.4rem; color: var(--muted-foreground); font-weight: 400 }
.chamber { width: 9rem }

/* The buttons, and what's wrong, stay in sight while a long form scrolls. */
footer { position: sticky; bottom: 0; z-index: 1; padding-block: 0.9rem; border-top: 1px solid var(--border); background: var(--popover) }
footer p { margin-inline-end: auto }
