ul, ol, li { margin: 0; padding: 0; list-style: none }

.wafers { display: grid; gap: 0.3rem }
.wafers li { display: flex; gap: 0.7rem; align-items: center }

#trial-steps { flex: 1 1 auto; min-height: 10rem; overflow-y: auto; padding: 0.6rem 2px 2px; border-top: 1px solid var(--border) }

.trial-step { display: flex; padding-block: 1px }
.ahead { opacity: 0.68 }

.trial-step button {
  flex: 1;
  justify-content: start;
  padding: 0.35rem 0.6rem;
  border-left: 3px solid var(--border);
  border-radius: 0 0.4rem 0.4rem 0;
  text-align: start;
  white-space: normal;
}

.trial-step button:hover { background: var(--muted) }
.trial-step .bad { color: var(--refused) }
.trial-step .good { color: var(--allowed) }

.trial-step button[aria-current="step"] {
  border-color: var(--primary);
  background: color-mix(in srgb, var(--primary) 14%, transparent);
}

@media (width < 64rem) {
  #trial-steps { max-height: 24rem }
}
