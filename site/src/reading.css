.reading {
  display: grid;
  grid-template-columns: minmax(8.5rem, 36%) 1fr;
  gap: 1rem;
  align-items: center;
  height: 100%;
  min-height: 9rem;
  padding: 0.5rem 1rem;
}

.words { display: grid; gap: 0.4rem; justify-items: start; outline: none; }
h2 { font: 500 1.6rem var(--font-heading); }
.hand { fill: none; stroke: var(--ink); stroke-width: 3.5; stroke-linecap: round; stroke-linejoin: round; }
.light { fill: var(--moonlight); }

/* Narrow layout */
@media (max-width: 860px), (max-width: 53.75em) {
  .reading { grid-template-columns: 8rem 1fr; gap: 0.6rem; align-items: start; min-height: 7.75rem; padding: 0 0 0.4rem; }
  .words { gap: 0.25rem; }
  h2 { font-size: 1.3rem; }

  /* The button comes before the detail, so that it's in view however that wraps. */
  [role=status] { display: contents; }
  p { order: 1; font-size: 0.8rem; line-height: 1.3; }
}

/* Stacked layout */
@media (width < 20em) {
  .reading { grid-template-columns: minmax(0, 1fr); }
  svg { order: 1; max-width: 8rem; }
}

@media (forced-colors: active) { .light { fill: CanvasText; } }
