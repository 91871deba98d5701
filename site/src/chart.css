svg { border-radius: 8px; touch-action: manipulation; -webkit-tap-highlight-color: transparent; }
svg:focus:not(:focus-visible) { outline: none; }
.axis { fill: var(--moonlight); }

.blank { fill: #1e2745; cursor: pointer; }
.glow { pointer-events: none; }
stop { stop-color: var(--lamplight); }
.aim { fill: none; stroke: white; stroke-width: 2.5; pointer-events: none; }
.halo { display: none; fill: none; stroke: Canvas; stroke-width: 5.5; pointer-events: none; }
.track { fill: none; stroke: var(--ink); stroke-width: 6; pointer-events: none; }
.countdown { fill: none; stroke: white; stroke-width: 4; pointer-events: none; }

.tile { cursor: pointer; }
.face { animation: appear 0.5s cubic-bezier(0.3, 1.5, 0.6, 1) backwards; }
.hand {
  fill: none;
  stroke: var(--ink);
  stroke-width: 2.2;
  stroke-linecap: round;
  stroke-linejoin: round;
  opacity: 0.16;
}
.tried .hand { opacity: 1; }
.moon { fill: var(--moonlight); }

@keyframes appear { from { scale: 0; } }

@media (hover: hover) { .blank:hover { fill: #3a4875; } }

/* Phone layout, by px alone. The labels shrink with the drawing and ignore the browser's text size,
   so only the real width tells when they need to be larger. */
@media (max-width: 560px) { text { font-size: 20px; } }

@media (prefers-reduced-motion: reduce) { .face { animation: none; } }

/* No one color shows against both the squares and a theme's background, so the aim gets a halo. */
@media (forced-colors: active) {
  .axis { fill: CanvasText; }
  .aim { stroke: CanvasText; }
  .halo { display: inline; }
}
