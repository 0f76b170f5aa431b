.circle { position: relative; display: grid; gap: 1rem; margin: 0; padding: 0.25rem 0 0.25rem 1.4rem; list-style: none }
.circle li { position: relative; display: flex; gap: 0.6rem; align-items: center; margin: 0 }

.circle::before {
  content: "";
  position: absolute;
  inset: 1.2rem auto 1.2rem 0;
  width: 1.4rem;
  border: 2px solid var(--refused);
  border-right: 0;
  border-radius: 1rem 0 0 1rem;
}

/* An arrowhead points at each wafer from the one that waits for it. */
.ring li::before {
  content: "";
  position: absolute;
  top: -0.75rem;
  left: 0.7rem;
  width: 0.6rem;
  height: 0.55rem;
  background: var(--refused);
  clip-path: polygon(0 0, 100% 0, 50% 100%);
}

.ring li:first-child::before { top: 0.74rem; left: -0.55rem; rotate: -90deg }
