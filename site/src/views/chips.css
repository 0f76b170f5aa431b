.route { display: flex; flex-wrap: wrap; gap: 0.15rem 0; margin: 0; padding: 0; list-style: none; font-size: 0.8rem }
.route li { margin: 0 }
.route li + li::before { content: "›"; margin-inline: 0.35rem; color: var(--muted-foreground) }
.route span { white-space: nowrap }
.route .past { color: var(--muted-foreground) }
.route .past span { text-decoration: line-through }

.route [aria-current="location"] {
  padding: 0.1rem 0.4rem;
  border-radius: 0.3rem;
  background: color-mix(in srgb, currentColor 12%, transparent);
  font-weight: 650;
}
