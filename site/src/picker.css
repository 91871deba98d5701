nav { container-type: inline-size; }

nav :global([role=tablist]) {
  display: grid;
  grid-template-columns: repeat(6, minmax(0, 1fr));
  gap: 0.5rem;
  overflow: visible;
  border: 0;
  box-shadow: none;
}

nav :global([role=tab]) {
  justify-content: start;
  gap: 0.6rem;
  height: auto;
  margin: 0;
  padding: 0.4rem 0.7rem;
  border: 1px solid var(--border);
  border-radius: 12px;
  box-shadow: none;
}

nav :global([aria-selected=true]) { border-color: var(--brass); background: var(--card); }

.token {
  display: grid;
  flex: none;
  place-items: center;
  width: 1.9rem;
  height: 1.9rem;
  border: 1.5px solid var(--metal);
  border-radius: 50%;
  background: var(--metal);
  color: var(--ink);
}

.hushed { background: var(--ink); color: var(--metal); }
.name { display: grid; text-align: start; line-height: 1.25; white-space: normal; }
small { color: var(--muted-foreground); font-weight: 400; }

/* Outside the Narrow layout, a long best may have no room beside the token, and then gets the whole
   width of its tab. A short window narrows the page too, so this goes by the row's own width. */
@media (width > 860px) and (width > 53.75em) {
  @container (width < 70rem) {
    nav :global([role=tab]) { display: grid; grid-template-columns: auto 1fr; gap: 0 0.4rem; padding: 0.35rem 0.5rem; text-align: start; }
    .token { width: 1.25rem; height: 1.25rem; }
    .token :global(svg) { width: 0.75rem; height: 0.75rem; }
    .name { display: contents; }
    small { grid-column: 1 / -1; font-size: 0.75rem; }
  }
}

/* Narrow layout */
@media (max-width: 860px), (max-width: 53.75em) {
  nav :global([role=tablist]) { gap: 0.2rem; }
  nav :global([role=tab]) { flex-direction: column; gap: 0.15rem; padding: 0.2rem 0; font-size: 0.7rem; }
  .token { width: 1.5rem; height: 1.5rem; }
  .name { text-align: center; }

  /* A best may take two lines, and room is kept for both so that a win doesn't move the chart. */
  small { min-height: 2lh; font-size: 0.65rem; line-height: 0.8125rem; }
}

/* Stacked layout */
@media (width < 20em) {
  nav :global([role=tablist]) { grid-template-columns: repeat(3, minmax(0, 1fr)); }
}

/* The look gives the chosen tab's words the color that goes with the theme's highlight. */
@media (forced-colors: active) {
  nav :global([aria-selected=true]) { border-color: Highlight; background: Highlight; }
  small { color: inherit; }
}
