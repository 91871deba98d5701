path { stroke-linecap: round; stroke-linejoin: round; }
.shadow { fill: #0006; }
.shell { fill: url(#metal); stroke: var(--ink); stroke-width: 2; }
.brass { fill: var(--brass); fill-rule: evenodd; stroke: #5c3f12; stroke-width: 1.5; }
.seam { fill: none; stroke: #0007; stroke-width: 1.8; }
.rivet { fill: #fff9; }

.leg, .spurs, .feelers path { fill: none; stroke: var(--metal); stroke-width: 2.2; }
.leg { stroke-width: 5.5; }
.far { stroke: color-mix(in oklab, var(--metal) 45%, var(--ink)); }
.feelers { transition: rotate 0.3s; }
.drooping { rotate: 32deg; transition-duration: 2.5s; }

.wing { fill: #f7dfa866; stroke: var(--brass); stroke-width: 1.8; }
.veins { fill: none; stroke-width: 1; }
.rings { fill: none; stroke: var(--brass); stroke-width: 2.5; }

.porthole { fill: var(--ink); stroke: var(--brass); stroke-width: 2.5; }
.teeth, .spokes { fill: none; stroke: #d9a548; stroke-width: 2.5; }
.teeth { stroke-width: 4; stroke-dasharray: 3; }

.eye { fill: #fffaf0; stroke: var(--ink); stroke-width: 2; }
.pupil { fill: var(--ink); }
.lid { fill: none; stroke: var(--ink); stroke-width: 3; }

@media (prefers-reduced-motion: reduce) { .body { transform: none; } }
