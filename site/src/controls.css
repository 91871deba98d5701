.controls { display: grid; grid-template-columns: 3fr 2fr auto; gap: 0.75rem 1.25rem; align-items: center; }
label { min-width: 0; }
input { width: 100%; accent-color: var(--brass); }
b { color: var(--brass); font-variant-numeric: tabular-nums; }
button { min-height: 2.9rem; padding-inline: 2rem; font-size: 1.05rem; font-weight: 600; }

@media (max-width: 560px) {
  .controls { grid-template-columns: 1fr 1fr; }
  button { grid-column: 1 / -1; }
}
