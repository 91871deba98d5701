.gleam { stop-color: color-mix(in oklab, var(--metal) 45%, white); }
.plain-metal { stop-color: var(--metal); }
.shade { stop-color: color-mix(in oklab, var(--metal) 45%, var(--ink)); }

.moon { fill: #fdf3d0; }
.craters { stroke: #e9dcb0; stroke-width: 8; stroke-linecap: round; }
.rooftops { fill: #151a38; }
.sill { fill: #5a3d31; }
.ledge { fill: #38251f; }

.rod { stroke: #c79a4c; stroke-width: 3; stroke-linecap: round; }
.weight { fill: var(--brass); }
.felt { fill: #c9525a; }
.case { fill: #8d5636; stroke: #8d5636; stroke-width: 4; stroke-linejoin: round; }
.scale { fill: #2c1a15; }

/* Once it's quiet, the neighbors put out their lights and the stars come up. */
.dusk { fill: #050818; opacity: 0; }
.star { fill: white; opacity: 0.4; }
.window { fill: #ffd47a; }
.hushed :is(.dusk, .star, .window) { transition: opacity 3s; }
.hushed .dusk { opacity: 0.45; }
.hushed .star { opacity: 1; }
.hushed .window { opacity: 0.06; }

.firefly { opacity: 0; animation: drift 6s ease-in-out infinite; }
@keyframes drift {
  30%, 70% { opacity: 1; }
  to { translate: 18px -26px; }
}

@media (prefers-reduced-motion: reduce) { .firefly { animation: none; opacity: 0.8; } }
