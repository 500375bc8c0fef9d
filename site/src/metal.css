.light { stop-color: var(--metal-light); }
.body { stop-color: var(--metal); }
.shade { stop-color: color-mix(in oklab, var(--metal) 55%, var(--metal-dark)); }
.dark { stop-color: var(--metal-dark); }

.sheen { fill: var(--metal-light); opacity: 0.6; }
.groove { fill: none; stroke: var(--metal-dark); stroke-width: 0.8; opacity: 0.55; }
.under-lip { fill: none; stroke: var(--metal-dark); stroke-width: 9; opacity: 0.6; }
.lip { fill: none; stroke-width: 7.5; }
.lip-edge { fill: none; stroke: white; stroke-width: 1; opacity: 0.28; }
.piping { fill: none; stroke: #c9a35a; stroke-width: 1.2; stroke-dasharray: 3 3; opacity: 0.4; }
