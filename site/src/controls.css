.controls { display: grid; grid-template-columns: 3fr minmax(6rem, 2fr) auto auto; gap: 0.75rem 1.25rem; align-items: center; }
label { min-width: 0; }
input { accent-color: var(--brass); }
[type=range] { width: 100%; }
.quick { padding-block: 0.4rem; white-space: nowrap; }
b { color: var(--brass); font-variant-numeric: tabular-nums; }
button { min-height: 2.9rem; padding-inline: 2rem; font-size: 1.05rem; font-weight: 600; }

/* Snug layout. The sliders would be too short if they shared their row with the checkbox. */
@media (max-width: 1080px), (max-width: 67.5em) {
  .controls { grid-template-columns: 3fr 2fr auto; row-gap: 0; }
  .quick { grid-row: 2; }
}

/* Phone layout. The checkbox shares the button's row, so that it pushes nothing off the screen. */
@media (max-width: 560px), (max-width: 35em) {
  .controls { grid-template-columns: 1fr 1fr; row-gap: 0.75rem; }
}

/* Stacked layout */
@media (width < 20em) {
  .controls { grid-template-columns: minmax(0, 1fr); }
  .quick { grid-row: auto; }
}
