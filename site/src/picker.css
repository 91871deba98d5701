nav :global([role=tablist]) {
  display: grid;
  grid-template-columns: repeat(6, minmax(0, 1fr));
  gap: 0.5rem;
  overflow: visible;
  border: 0;
  box-shadow: none;
}

nav :global([role=tab]) {
  justify-content: start;
  gap: 0.6rem;
  height: auto;
  margin: 0;
  padding: 0.4rem 0.7rem;
  border: 1px solid var(--border);
  border-radius: 12px;
  box-shadow: none;
}

nav :global([aria-selected=true]) { border-color: var(--brass); background: var(--card); }

.token {
  display: grid;
  flex: none;
  place-items: center;
  width: 1.9rem;
  height: 1.9rem;
  border: 1.5px solid var(--metal);
  border-radius: 50%;
  background: var(--metal);
  color: var(--ink);
}

.hushed { background: var(--ink); color: var(--metal); }
.name { display: grid; text-align: start; line-height: 1.25; }
small { color: var(--muted-foreground); font-weight: 400; }

@media (max-width: 860px) {
  nav :global([role=tablist]) { gap: 0.2rem; }
  nav :global([role=tab]) { flex-direction: column; gap: 0.15rem; padding: 0.2rem 0; font-size: 0.7rem; }
  .token { width: 1.5rem; height: 1.5rem; }
  .name { text-align: center; white-space: normal; }

  /* A best may take two lines, and room is kept for both so that a win doesn't move the chart. */
  small { min-height: 2lh; font-size: 0.65rem; line-height: 0.8125rem; }
}
