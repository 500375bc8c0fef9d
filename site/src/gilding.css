.seam, .seam-shadow, .run { fill: none; stroke-linejoin: round; stroke-linecap: round; }
.seam { stroke: #e2b24c; stroke-width: 2.1; transition: stroke 400ms; }
.run { stroke: #efc25a; }

/* With no dabs left, only the lacquer that holds the pieces together shows. */
.seam.bare { stroke: #8c3a2c; }
.seam-shadow { stroke: #140c04; stroke-width: 4.2; opacity: 0.6; translate: 0.3px 0.7px; }
.empty-spot { fill: #3a2508; stroke: #e2b24c; stroke-width: 1; }
.heap { stroke: #3a250899; stroke-width: 0.7; transition: r 180ms ease-out; }
