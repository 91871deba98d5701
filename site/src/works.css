.works {
  --night: #0e2447;
  --swing: #7fdcff;
  --still: #ff8fa3;
  display: grid;
  grid-template-columns: 58% 1fr;
  align-items: center;
  aspect-ratio: 510 / 300;
  background: var(--night);
}

.lesson { display: grid; gap: 0.6em; padding: 2.5rem 0.75rem 0.25rem 0; font-size: clamp(0.72rem, 1.15vw, 0.95rem); line-height: 1.35; }
.swing { color: var(--swing); }
.push { color: var(--brass); }
.still { color: var(--still); }

.ring { fill: none; stroke: #ffffff26; stroke-width: 7; }
.pin { stroke: #ffffff55; stroke-dasharray: 3 4; }
.middle { fill: var(--still); }
.trail { fill: none; stroke: var(--swing); stroke-width: 1.5; }
.shove { stroke: var(--brass); stroke-width: 3; stroke-linecap: round; }
.landing { fill: var(--brass); }
.dot { fill: var(--swing); }

/* The button above the lesson is taller on a touch screen. */
@media (pointer: coarse) { .lesson { padding-top: 3.25rem; } }

/* Stacked layout */
@media (width < 20em) {
  .works { grid-template-columns: minmax(0, 1fr); aspect-ratio: auto; }
  .lesson { padding: 0 0.75rem 0.5rem; }
}

/* Like the scene that it replaces, this picture keeps its night in a contrast theme. */
@media (forced-colors: active) {
  svg { forced-color-adjust: none; scale: 0.94; border-radius: 12px; background: var(--night); }
  text { fill: var(--moonlight); }
}
