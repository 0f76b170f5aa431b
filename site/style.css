@import "stet/look";

@palette { color: #2563c9; gray: cool }

:root {
  --card: light-dark(#fff, #111826);
  --steel: #34445f;
  --on-recipe: #0b1322;
  --allowed: light-dark(#0b7a52, #4ade9d);
  --refused: light-dark(#c22a3d, #ff7183);
  --blocked: light-dark(#9a5b00, #fbbf3c);
}

body { min-height: 100dvh; background: light-dark(#f1f4f9, #080c14) }

/* Green, red and amber have meanings of their own, so no recipe uses them. */
.recipe-0 { --recipe: #72c6fb }
.recipe-1 { --recipe: #c3a8fc }
.recipe-2 { --recipe: #f7addb }
.recipe-3 { --recipe: #d3d6c4 }

main { display: grid; grid-template-columns: minmax(0, 1fr); gap: 1rem; max-width: 90rem; margin: auto; padding: 1.25rem 1.5rem 3rem }

.masthead h1 { font-size: 1.6rem; letter-spacing: -0.02em }
.masthead .row > button { background: var(--card); box-shadow: 0 0 0 1px var(--border) }
h2 { font-size: 1.1rem }

.bench { display: grid; grid-template-columns: minmax(0, 1fr) 29rem; gap: 1rem }

/* An item of a legend, with its swatch. */
.key { display: inline-flex; gap: 0.35rem; align-items: center; font-size: 0.8rem }
.key::before { content: ""; width: 0.7rem; height: 0.7rem; border-radius: 50%; background: var(--recipe) }

.hatched, .blocked-key::before { background: repeating-linear-gradient(135deg, #f2ae2b 0 2px, #f2ae2b4d 2px 5px) }

.panel {
  display: flex;
  flex-direction: column;
  gap: 0.75rem;
  padding: 0.9rem 1.1rem 1.1rem;
  border: 1px solid var(--border);
  border-radius: 0.9rem;
  background: var(--card);
}

.wafer-chip {
  display: inline-grid;
  flex: none;
  place-items: center;
  width: 2.7em;
  height: 2.7em;
  border-radius: 50%;
  background: var(--recipe);
  color: var(--on-recipe);
  font-size: 0.75rem;
  font-weight: 700;
}

/* A sortable list of small things, laid out in rows. */
.tiles { gap: 0.4rem }
.tiles > li { max-width: 100%; gap: 0.25rem; padding: 0.2rem }

/* Beside the picture, the look-ahead takes the picture's height and scrolls. */
@media (width >= 64rem) {
  #look-ahead { contain: size; overflow-y: auto }
}

@media (width < 64rem) {
  main { padding: 1rem 0.75rem 2rem }
  .masthead hgroup { flex: 1 1 auto }
  .masthead .end { margin: 0 }
  .bench { grid-template-columns: minmax(0, 1fr) }
}

/* In its usual corner, the last save's notice would cover the editor's button for the next. */
body:has(.editor) .toasts { --toasts-inset: 1rem 1rem auto auto }
