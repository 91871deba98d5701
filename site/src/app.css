main {
  display: grid;
  grid-template-columns: minmax(0, 5fr) minmax(0, 7fr);
  gap: 0.9rem;
  max-width: 80rem;
  margin-inline: auto;
  padding: 1rem 1.5rem 2.5rem;
}

header { grid-column: 1 / -1; display: flex; gap: 1rem; align-items: center; justify-content: space-between; }
h1 { font-size: clamp(1.4rem, 4vw, 2rem); font-weight: 500; color: var(--brass); }
h2 { font-size: 1.25rem; font-weight: 500; }

.search { grid-row: span 2; display: grid; gap: 0.75rem; align-content: space-between; padding: 1rem 1.25rem; }

@media (max-width: 860px) {
  main { grid-template-columns: minmax(0, 1fr); max-width: 40rem; padding-inline: 0.6rem; }
  .search { padding: 0.75rem; }
}
