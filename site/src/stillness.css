.petals { fill: none; stroke: var(--tint); stroke-width: 1.3; stroke-linecap: round; stroke-dasharray: 0 4.5; opacity: 0.7; }
.still-point { fill: #fffdf5; stroke: #0e0c0b; stroke-width: 1.6; stroke-linejoin: round; }
