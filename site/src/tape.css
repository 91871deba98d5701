.click { stroke: #4a5782; fill: #8f9cc9; }
polyline { fill: none; stroke-linejoin: round; }
.ghost { stroke: #46527c; stroke-dasharray: 2 3; }
.trace { stroke: var(--moonlight); stroke-width: 1.8; }
.gap { stroke-width: 3; }
.nudge path { stroke: var(--brass); stroke-width: 1.5; }
.nudge rect { fill: var(--brass); }
.nudge text { fill: var(--ink); font-size: 12px; font-weight: 600; }

@media (forced-colors: active) {
  .ghost, .trace, .nudge path { stroke: CanvasText; }
  .ghost { opacity: 0.4; }
}
