.reading {
  display: grid;
  grid-template-columns: minmax(8.5rem, 36%) 1fr;
  gap: 1rem;
  align-items: center;
  height: 100%;
  min-height: 9rem;
  padding: 0.5rem 1rem;
}

.words { display: grid; gap: 0.4rem; justify-items: start; outline: none; }
h2 { font: 500 1.6rem var(--font-heading); }
.hand { fill: none; stroke: var(--ink); stroke-width: 3.5; stroke-linecap: round; stroke-linejoin: round; }
.light { fill: var(--moonlight); }
